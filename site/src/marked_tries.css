.try { margin: 0; padding: .125rem .875rem; border: 1px solid var(--border); border-radius: var(--radius) }
.try[open] { padding-bottom: .625rem }
summary > :global(.badge) { margin-inline-start: .5rem }
.moved { margin-top: .75rem; padding-top: .75rem; border-top: 1px solid var(--border) }
.ticked ul { margin: .25rem 0 0; padding-inline-start: 1.1rem }

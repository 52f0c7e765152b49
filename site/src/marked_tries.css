.try { margin: 0; padding: .625rem .875rem; border: 1px solid var(--border); border-radius: var(--radius) }
summary > :global(.badge) { margin-inline-start: .5rem }
.explanation { margin-top: .5rem }
.moved { margin-top: .75rem; padding-top: .75rem; border-top: 1px solid var(--border) }

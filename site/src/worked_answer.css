.worked { display: grid; gap: .375rem; padding: .75rem 1rem; border-radius: var(--radius); background: var(--muted); overflow-wrap: anywhere }
ul { margin: 0; padding-inline-start: 1.1rem }
.note { display: grid; grid-template-columns: auto 1fr; gap: .5rem; margin-top: .25rem; padding-top: .625rem; border-top: 1px solid var(--border) }
.note > :global(svg) { margin-top: .2rem; color: var(--primary-text) }

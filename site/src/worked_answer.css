.met { justify-content: center; min-width: 4.25rem }
.worked { display: grid; gap: .375rem; padding: .75rem 1rem; border-radius: var(--radius); background: var(--muted); overflow-wrap: anywhere }
ul { margin: 0; padding-inline-start: 1.1rem }
.note { display: grid; grid-template-columns: auto 1fr; gap: .5rem; margin-top: .25rem; padding-top: .625rem; border-top: 1px solid var(--border) }
.note > :global(svg) { margin-top: .2rem; color: var(--primary-text) }
.limits { display: flex; gap: .3rem; color: var(--primary-text); font-weight: 500 }
.limits > :global(svg) { flex: none; width: .85em; height: 1lh }

.rule { padding: .75rem 1rem; border-inline-start: 3px solid var(--primary); border-radius: 0 var(--radius) var(--radius) 0; background: var(--muted) }
ul { margin: .25rem 0 0; padding: 0; list-style: none }
li { display: flex; justify-content: space-between; gap: 0 1rem; margin: 0; padding-block: .3rem; overflow-wrap: anywhere }
li + li { border-top: 1px solid var(--border) }
strong { flex: none; max-width: 60%; text-align: end }

.tick { flex: none; margin: 0; padding: .5rem .75rem; border: 1px solid var(--border); border-radius: var(--radius); cursor: pointer }
.tick:has(:checked) { border-color: var(--primary); background: var(--tint) }

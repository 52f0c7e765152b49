.fact { display: grid }
.limits { display: flex; gap: .3rem; color: var(--primary-text); font-weight: 500 }
.limits > :global(svg) { flex: none; width: .85em; height: 1lh }

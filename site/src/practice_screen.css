/* The client's name is a link that covers the whole row. */
.case-row { position: relative; padding-block: .625rem }
.case-row a { color: inherit; font-weight: 500; text-decoration: none }
.case-row a::after { content: ""; position: absolute; inset: 0 }
.case-row:hover { color: var(--primary-text) }

.revisit { display: grid; gap: .25rem; padding: .75rem 1rem; border-radius: var(--radius); background: var(--muted) }

.verdict > strong { white-space: normal }

/* A pair of radio buttons, side by side. */
.toggle { display: grid; grid-template-columns: 1fr 1fr; gap: .25rem; width: 14.5rem; margin: 0; padding: 0; border: 0 }
.toggle > label { margin: 0; padding: .4rem .625rem; border: 1px solid var(--border); border-radius: var(--radius); white-space: nowrap; cursor: pointer }
.toggle > label:has(:checked) { border-color: var(--primary); background: var(--tint) }
.toggle > :global(.field-error) { grid-column: 1 / -1 }

@media (width < 36rem) {
  .facts > li { flex-wrap: wrap }
  .facts > li > :global(.fact) { flex-basis: 100% }
  .toggle { width: 100% }
}

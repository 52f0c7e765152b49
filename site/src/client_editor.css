.fact-fields { display: grid; grid-template-columns: minmax(0, 2fr) auto minmax(0, 1fr) minmax(0, 1fr); gap: .5rem .75rem; align-items: start; padding-bottom: .75rem; border-bottom: 1px solid var(--border); overflow-wrap: anywhere }
.fixed { margin-top: 2.1rem; white-space: nowrap }
.stuck { display: grid; gap: .375rem; overflow-wrap: anywhere }
.stuck:empty { position: absolute }
.not-carried-over { overflow-wrap: anywhere }

@media (width < 44rem) {
  .fact-fields { grid-template-columns: repeat(2, minmax(0, 1fr)) }
  .value, .fixed { grid-column: 1 / -1; margin-top: 0 }
}

.condition { display: grid; grid-template-columns: 3fr 1.3fr 1.5fr 1.3fr; gap: .5rem .75rem; align-items: start }
.condition > :global(.alert) { grid-column: 1 / -1 }
.condition > footer { grid-column: 1 / -1; display: flex; justify-content: space-between; align-items: center; min-height: 1.75rem; margin: 0; padding: 0; border: 0 }

@media (width < 44rem) {
  .condition { grid-template-columns: repeat(3, minmax(0, 1fr)); column-gap: .5rem }
  .condition > :global(:first-child) { grid-column: 1 / -1 }
}

.condition { display: grid; grid-template-columns: 3fr 1.3fr 1.5fr 1.3fr; gap: .5rem .75rem; align-items: start }
.condition > footer { grid-column: 1 / -1; display: flex; justify-content: space-between; align-items: center; min-height: 1.75rem }

@media (width < 44rem) {
  .condition { grid-template-columns: 1fr 1fr }
  .condition > :global(:first-child) { grid-column: 1 / -1 }
}

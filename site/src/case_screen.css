.case { display: grid; grid-template-columns: minmax(0, 2fr) minmax(0, 3fr); gap: 2.5rem; align-items: start; overflow-wrap: anywhere }
aside > h2 { margin-top: .75rem }
.step { display: flex; align-items: center; gap: .625rem }
.step > span { display: grid; place-items: center; width: 1.75rem; height: 1.75rem; border-radius: 50%; background: var(--primary); color: var(--primary-foreground); font: 600 .875rem var(--font-sans) }

@media (width >= 56rem) and (height >= 44rem) {
  aside { position: sticky; top: 5rem }
}

@media (width < 56rem) {
  .case { grid-template-columns: minmax(0, 1fr); gap: 1.25rem }
}

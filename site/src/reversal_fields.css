.entry { flex: none; width: 9rem }
input { width: 100%; text-align: end; font-variant-numeric: tabular-nums }
.changed input { border-color: var(--primary); background: var(--tint); font-weight: 600 }
button.icon:disabled { opacity: .25 }

@media (width < 36rem) {
  .entry { width: 6.5rem }
}

.number-line { position: relative; display: grid; grid-template-columns: 1fr 1fr; margin-block: 1.5rem; font-size: .75rem }
.side { padding-inline: .5rem; border-radius: 1rem 0 0 1rem; background: var(--muted); color: var(--muted-foreground); line-height: 1.375rem }
.side.high { border-left: 2px solid var(--foreground); border-radius: 0 1rem 1rem 0; text-align: right }
.is-met { background: color-mix(in oklab, var(--primary) 18%, var(--card)); color: var(--primary-text) }
.path { position: absolute; top: calc(50% - 1px); height: 2px; background: var(--primary-text) }
.point { position: absolute; top: 50%; width: .7rem; height: .7rem; translate: -50% -50%; border: 2px solid var(--primary-text); border-radius: 50%; background: var(--card) }
.point > span { position: absolute; left: 50%; translate: -50%; white-space: nowrap; font-size: .8125rem }
.from > span { bottom: 1rem; color: var(--muted-foreground) }
.to { background: var(--primary-text) }
.to > span { top: 1rem; font-weight: 600 }

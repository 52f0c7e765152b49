.finding { --mistake: #d9912b; display: grid; grid-template-columns: repeat(auto-fit, minmax(min(100%, 20rem), 1fr)); gap: 1.25rem 3rem; align-items: start; overflow-wrap: anywhere }
.share { display: grid; gap: .375rem }
.track { height: .5rem; overflow: hidden; border-radius: 1rem; background: var(--muted) }
.track > div { height: 100%; background: var(--mistake) }
:is(.logic, .possibility) li:first-child { border-top: 0 }

figure { display: grid; gap: .5rem; margin: 0 }
.chart { display: grid; grid-template-columns: repeat(7, minmax(0, 1fr)); margin: 0; padding: 0; list-style: none }
.chart > li { display: flex; flex-direction: column-reverse; align-items: center; height: 8.25rem; margin: 0 }
.label { width: 100%; height: 2.25rem; padding: .25rem .2rem 0; border-top: 1px solid var(--border); color: var(--muted-foreground); font-size: .75rem; line-height: 1.2; text-align: center; overflow-wrap: normal }
.bar { width: 60%; border-radius: 3px 3px 0 0; background: var(--mistake) }
.exact .bar { background: var(--primary-text) }
.zero strong { color: var(--muted-foreground); font-weight: 400 }

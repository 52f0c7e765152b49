@import "stet/look";

/* The build works out the page's colors from this one, which is a passport's blue. */
@palette { color: #24468f; gray: warm }

:root { --font-heading: "Iowan Old Style", "Palatino Linotype", Charter, Georgia, serif; --font-size: .9375rem; --tint: color-mix(in oklab, var(--primary) 9%, var(--card)) }

.lead { font-size: 1.125rem; line-height: 1.6; max-width: 42rem }
.eyebrow { color: var(--primary-text); font-size: .75rem; font-weight: 700; letter-spacing: .06em; text-transform: uppercase }
.prose { max-width: 42rem; line-height: 1.6; white-space: pre-line; overflow-wrap: anywhere }
.back { display: flex; gap: .375rem; align-items: center; width: fit-content; font-size: .875rem; text-decoration: none }
.choices { display: flex; flex-wrap: wrap; gap: .5rem 1.5rem }
.short-form { max-width: 30rem }
.long-form { max-width: 52rem }
.cards { display: grid; gap: 1rem; grid-template-columns: repeat(auto-fill, minmax(min(100%, 24rem), 1fr)) }
.cards > .card { display: flex; flex-direction: column; align-items: stretch; overflow-wrap: anywhere }
.cards > .card > .card-foot { margin-top: auto }
.card.stack > *, .card :is(p, h2, h3) { margin-block: 0 }
form > footer > small { align-self: center; margin-inline-end: auto }
.stats { margin-block: 1rem }

/* A row for each fact, with its name first. */
.facts { margin: 0; padding: 0; list-style: none }
.facts > li { display: flex; align-items: center; gap: .25rem .75rem; margin: 0; padding-block: .4rem; border-top: 1px solid var(--border) }
.facts > li > :first-child { flex: 1 }
.facts strong { font-variant-numeric: tabular-nums; white-space: nowrap }

/* Signing in */
.welcome { display: grid; grid-template-columns: repeat(auto-fit, minmax(min(100%, 20rem), 1fr)); gap: 3rem; align-items: center; align-content: center; max-width: 60rem; min-height: 100dvh; margin-inline: auto; padding: 1.5rem }
.welcome h1 { font-size: clamp(2.25rem, 6vw, 3rem); line-height: 1.1; color: var(--primary-text) }
.sign-in { width: 100%; max-width: 24rem; margin-inline: auto }
.signed-out { visibility: hidden }
.sign-in-again { width: 26rem; border: 0; background: none; box-shadow: none }
.sign-in-again[open] { display: grid; gap: 1rem }
.sign-in-again > .row { order: -1 }
.sign-in-again::backdrop { background: var(--background) }

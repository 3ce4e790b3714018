@import "stet/look";

/* Celadon on paper, with the red of a name seal for the book. */
@palette { color: #2c6e62; gray: warm }

:root {
  --font-heading: "Iowan Old Style", "Palatino Linotype", Palatino, Georgia, "Liberation Serif", "Noto Serif KR", serif;
  --radius: 6px;
  --seal: light-dark(#b23a24, #f08a73);
  --offer: light-dark(#3d56a6, #9db1f5);
  --suggestion: light-dark(#9a6200, #e6b455);
  --free: color-mix(in oklab, var(--primary) 16%, transparent);
  --hatch-line: color-mix(in oklab, var(--muted-foreground) 22%, transparent);
  --hatch: repeating-linear-gradient(135deg, var(--hatch-line) 0 1.5px, transparent 1.5px 5px);
}

h1 { font-size: 2.1rem; font-weight: 500; letter-spacing: 0 }
h2 { font-family: var(--font-heading); font-size: 1.5rem; font-weight: 500; letter-spacing: 0 }
.brand { font-family: var(--font-heading); font-size: 1.2rem; font-weight: 500 }
.brand svg { background: #b23a24; color: #fff }
main > section { padding-top: 0; border-top: 0 }
.stats dd { font-weight: 500 }
.list > li { align-items: center }
.list small { white-space: normal }
.columns { align-items: start }
.alert { max-width: none }

.field { display: grid; gap: .35rem; align-content: start }
.pair { display: grid; grid-template-columns: repeat(auto-fit, minmax(10rem, 1fr)); gap: 1rem }
.poem-title { font-family: var(--font-heading); font-size: 1.15rem }
a.poem-title { color: inherit; text-decoration: none }
a.poem-title:hover { color: var(--primary-text); text-decoration: underline }

.prose { max-width: 42rem; font-family: var(--font-heading); font-size: 1.1rem; white-space: pre-line }

.poem-header { display: grid; justify-items: start; gap: .5rem; overflow-wrap: anywhere }
.back { display: inline-flex; align-items: center; gap: .35rem; font-size: .875rem; text-decoration: none }
.offer-track { cursor: pointer }
.offer-track button { font-weight: 500; text-align: start }
.inbox li { position: relative }
.inbox a::after { content: ""; position: absolute; inset: 0 }
@media (max-width: 40rem) { .inbox li { display: grid; justify-items: start; gap: .35rem } }
.wide-dialog { width: 44rem }
.chart { --gap: .65rem }

.offer, .record { display: grid; grid-template-columns: minmax(0, 5fr) minmax(0, 3fr); align-items: start; gap: 1.5rem 3rem; overflow-wrap: anywhere }
.offer-form { display: grid; grid-template-columns: minmax(0, 2fr) minmax(0, 3fr); align-items: start; gap: 1.25rem 2.5rem; max-width: none }
.offer-form > :not(.stack) { grid-column: 1 / -1 }
.offer-form footer { align-items: center }
.offer-form footer small { margin-inline-end: auto }
@media (max-width: 56rem) { .offer, .record, .offer-form { grid-template-columns: minmax(0, 1fr) } }

.terms { display: flex; flex-wrap: wrap; gap: .75rem 2.25rem; margin: 0 }
.terms dt { color: var(--muted-foreground); font-size: .8rem; font-weight: 400 }
.terms dd { margin: 0; font-family: var(--font-heading); font-size: 1.25rem }

.history { margin: 0; padding: 0; font-size: .875rem; list-style: none }
.history li { position: relative; margin: 0; padding: 0 0 1rem 1.1rem; border-inline-start: 1px solid var(--border) }
.history li:last-child { padding-bottom: 0; border-color: transparent }
.history li::before { content: ""; position: absolute; top: .4rem; inset-inline-start: -4px; width: 7px; height: 7px; border-radius: 50%; background: var(--muted-foreground) }
.history blockquote, .declines blockquote { margin: .25rem 0; padding: 0; border: 0; color: inherit; font-family: var(--font-heading); font-size: 1.05rem; font-style: italic; white-space: pre-line }
.declines { overflow-wrap: anywhere }

article.book { --gap: .25rem }
article.book > header h2 { color: var(--seal) }
article.book > header { margin: 0; padding-bottom: .9rem; border-bottom: 1px solid var(--border) }
.out-question { display: flex; flex-wrap: wrap; align-items: center; justify-content: space-between; gap: .5rem 1rem }
.out-question p { margin: 0; overflow-wrap: anywhere }
.placed { font-size: .8125rem }
.people { display: grid; grid-template-columns: minmax(0, 3fr) minmax(0, 2fr); align-items: start; gap: 1.5rem 3rem }
@media (max-width: 56rem) { .people { grid-template-columns: minmax(0, 1fr) } }

/* Signing in */
.sign-in { width: 100%; max-width: 24rem; margin-inline: auto }
.signed-out { visibility: hidden }
.sign-in-again { width: 26rem; border: 0; background: none; box-shadow: none }
.sign-in-again[open] { display: grid; gap: 1rem }
.sign-in-again > .row { order: -1 }
.sign-in-again::backdrop { background: var(--background) }
fieldset[name=code] { display: contents }

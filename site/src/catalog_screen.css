.filters { --gap: 1.25rem }
.filters input[type=search] { width: min(22rem, 100%) }

.poems { display: grid; grid-template-columns: repeat(auto-fill, minmax(min(21rem, 100%), 1fr)); gap: 1rem; padding: 0; list-style: none }

.tile { position: relative; display: flex; flex-direction: column; gap: .7rem; margin: 0; overflow-wrap: anywhere }
.tile > * { margin: 0 }
.tile:hover { border-color: var(--primary) }
.tile h2 a { color: inherit; text-decoration: none }
.tile h2 a::after { content: ""; position: absolute; inset: 0 }
.tile :global(.badge) { align-self: start }
.blurb { flex: 1; font-family: var(--font-heading); font-size: 1.05rem; color: var(--muted-foreground) }
.availability { font-weight: 500 }

.strip { display: grid; grid-template-columns: repeat(12, minmax(0, 1fr)); gap: 2px; padding: 0; list-style: none }
.strip li { margin: 0; padding-block: .35rem; border-radius: 3px; background: var(--free); font-size: .65rem; text-align: center; white-space: nowrap }
.strip .closed { background: var(--hatch); color: var(--muted-foreground); text-decoration: line-through }
.strip .book-month { box-shadow: inset 0 -3px var(--seal) }

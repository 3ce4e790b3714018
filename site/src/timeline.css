.timeline { --label: 15rem; overflow-x: auto; border: 1px solid var(--border); border-radius: var(--radius); background: var(--card) }
.sheet { min-width: calc(var(--label) + var(--months) * 1.15rem) }

.track { --row: var(--card); display: grid; grid-template-columns: var(--label) minmax(0, 1fr); border-top: 1px solid var(--border) }
.track.selected { --row: color-mix(in oklab, var(--offer) 14%, var(--card)) }
.track.selected > .label { box-shadow: inset 3px 0 var(--offer) }
.track.would-lose { --row: color-mix(in oklab, var(--destructive) 7%, var(--card)) }
.label { position: sticky; inset-inline-start: 0; z-index: 4; display: grid; align-content: center; min-height: 3.4rem; padding: .45rem .85rem; border-inline-end: 1px solid var(--border); background: var(--row); overflow-wrap: anywhere }

.lane {
  display: grid;
  grid-template-columns: repeat(var(--months), minmax(0, 1fr));
  grid-template-rows: repeat(var(--lines, 1), minmax(1.75rem, 1fr));
  background: linear-gradient(to left, color-mix(in oklab, var(--border) 55%, transparent) 1px, transparent 0) 0 0 / calc(100% / var(--months)) 100%;
}

.axis { border-top: 0 }
.axis .label { min-height: 0; color: var(--muted-foreground); font-size: .8rem }
.axis .lane { background: none }
.month { container-type: inline-size; display: grid; grid-template-columns: minmax(0, 1fr); padding-block: .4rem; color: var(--muted-foreground); font-size: .72rem; text-align: center; white-space: nowrap }
.month b { min-height: 1.5em; padding-inline-start: .3rem; color: var(--foreground); font-weight: 600; text-align: start }
.month.january { box-shadow: inset 1px 0 var(--border) }
.month.now { color: var(--primary-text); font-weight: 700 }
@container (max-width: 1.8rem) { .rest { display: none } }
/* A year that's about to end would run into the next one's number. */
.month.now:has(+ .january) b { visibility: hidden }

/* Marks lie over each other, unless they're given lines of their own. */
.lead, .bar, .dot, .closed, .would-close, .book-line { grid-row: var(--line, 1 / -1) }
.printing { display: contents }
.book { --mark: var(--seal) }
.promised { --mark: var(--primary-text) }
.offered { --mark: var(--offer) }
.suggested { --mark: var(--suggestion) }
.ruled_out { --mark: var(--muted-foreground) }
.would-lose .printing { --mark: var(--destructive) }

.lead { z-index: 1; align-self: center; margin-inline-end: .9rem; border-top: 2px dotted var(--mark) }
.bar { z-index: 2; align-self: center; height: 1.3rem; margin-inline: 1px; border: 1.5px solid var(--mark); border-radius: 1rem; background: color-mix(in oklab, var(--mark) 16%, var(--card)) }
.dot { z-index: 3; place-self: center; width: .8rem; height: .8rem; border-radius: 50%; background: var(--mark) }
.promised .bar { background: color-mix(in oklab, var(--mark) 42%, var(--card)) }
.suggested .bar, .ruled_out .bar { border-style: dashed }
.book .dot { width: .95rem; height: .95rem; border-radius: 2px }

.closed { background: var(--hatch) }
.would-close { background: color-mix(in oklab, var(--offer) 13%, transparent) }
.book-line { justify-self: center; width: 1.5px; background: color-mix(in oklab, var(--seal) 55%, transparent) }

.legend { display: flex; flex-wrap: wrap; gap: .35rem 1.25rem; margin: 0; padding: 0; color: var(--muted-foreground); font-size: .8rem; list-style: none }
.legend li { display: flex; align-items: center; gap: .4rem; margin: 0 }
.key { display: grid; grid-template-rows: 1fr; width: 1.6rem; height: 1rem }
.key.shape { --mark: var(--muted-foreground) }
.key:has(.dot) { width: 1rem }
.key .bar { height: .85rem }
.key .lead { margin: 0 }

/* On a phone each label goes above its lane, so that the months have the whole width. */
@media (max-width: 40rem) {
  .sheet { min-width: calc(var(--months) * .85rem) }
  .track { grid-template-columns: minmax(0, 1fr); background: var(--row) }
  .label, .track.selected > .label { display: flex; flex-wrap: wrap; align-items: baseline; gap: 0 .6rem; width: fit-content; max-width: 85vw; min-height: 0; padding: .4rem .6rem 0; border: 0; box-shadow: none }
  .lane { background-color: var(--card) }
  .axis .label { display: none }
  .month b { padding-inline-start: .1rem }
  .month.now:has(+ * + .january) b { visibility: hidden }
  .dot { width: .55rem; height: .55rem }
  .book .dot { width: .75rem; height: .75rem }
  .lead { margin-inline-end: .4rem }
  .bar { height: 1.05rem }
}

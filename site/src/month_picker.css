.month-picker { display: grid; gap: .4rem; min-width: 0; margin: 0; padding: 0; border: 0; container-type: inline-size }
legend { margin-bottom: .5rem; padding: 0; font-size: .875rem; font-weight: 500 }

.year { display: grid; grid-template-columns: 2.6rem minmax(0, 1fr); align-items: baseline; gap: .25rem }
.year b { font-size: .8rem; font-weight: 600 }
.months { display: grid; grid-template-columns: repeat(12, minmax(0, 1fr)); gap: 3px }

.month { position: relative; display: block; padding-block: .5rem; border-radius: 4px; background: var(--free); font-size: .8rem; font-weight: 400; text-align: center; cursor: pointer }
.month input { position: absolute; inset: 0; width: 100%; height: 100%; margin: 0; opacity: 0; cursor: inherit }
.month input:disabled { pointer-events: none }
.month:has(:enabled):hover { outline: 1px solid var(--primary) }
.month:has(:focus-visible) { outline: 2px solid var(--ring); outline-offset: 1px }
.month.costly { background: color-mix(in oklab, var(--suggestion) 24%, transparent) }
.month:has(:checked) { background: var(--primary); color: var(--primary-foreground); font-weight: 600 }
.month.closed { background: var(--hatch); color: var(--muted-foreground); text-decoration: line-through; cursor: not-allowed }
.month.closed:has(:checked) { outline: 2px solid var(--destructive) }
.month.book-month { box-shadow: inset 0 -3px var(--seal) }
.month.outside { visibility: hidden }
label ~ .month.outside { display: none }

.reasons { margin: .2rem 0 0; padding: 0; color: var(--muted-foreground); font-size: .8rem; list-style: none }
.reasons li { margin: 0 }
.reasons b { color: var(--foreground); font-weight: 400 }

@container (max-width: 30rem) {
  .year { margin-bottom: .3rem }
  .months { grid-template-columns: repeat(6, minmax(0, 1fr)) }
}

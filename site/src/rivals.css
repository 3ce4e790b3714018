.verdict { display: flex; align-items: center; gap: .5rem; font-weight: 500 }
.verdict.clear { color: var(--primary-text) }

.rivals { padding: .8rem 1rem; border-radius: var(--radius); background: color-mix(in oklab, var(--destructive) 7%, transparent) }
.rivals .verdict :global(svg) { color: var(--destructive) }
.rivals ul { display: grid; gap: .2rem; margin: .4rem 0 0; padding-inline-start: 1.5rem; list-style: none }
.rivals li { margin: 0 }

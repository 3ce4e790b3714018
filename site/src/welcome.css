.welcome { display: grid; grid-template-columns: minmax(0, 3fr) minmax(0, 2fr); align-content: center; align-items: center; gap: 2rem 4rem; max-width: 64rem; min-height: 100dvh; margin-inline: auto; padding: 2rem 1.25rem }
h1 { font-size: clamp(2.3rem, 5.5vw, 3.8rem); line-height: 1.05 }
.prose { font-size: 1.3rem }
.seal { display: grid; place-items: center; width: 3.25rem; height: 3.25rem; border-radius: 5px; background: #b23a24; color: #fff; rotate: -3deg }
.seal :global(svg) { width: 1.9rem; height: 1.9rem }
ol { display: grid; gap: .4rem; margin: 0; padding-inline-start: 1.25rem; font-size: 1rem }
li::marker { color: var(--seal); font-family: var(--font-heading) }

@media (max-width: 48rem) { .welcome { grid-template-columns: minmax(0, 1fr) } }

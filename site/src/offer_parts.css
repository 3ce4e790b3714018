.terms { display: flex; flex-wrap: wrap; gap: .75rem 2.25rem; margin: 0 }
.terms dt { color: var(--muted-foreground); font-size: .8rem; font-weight: 400 }
.terms dd { margin: 0; font-family: var(--font-heading); font-size: 1.25rem }

.history { margin: 0; padding: 0; font-size: .875rem; list-style: none }
.history li { position: relative; margin: 0; padding: 0 0 1rem 1.1rem; border-inline-start: 1px solid var(--border) }
.history li:last-child { padding-bottom: 0; border-color: transparent }
.history li::before { content: ""; position: absolute; top: .4rem; inset-inline-start: -4px; width: 7px; height: 7px; border-radius: 50%; background: var(--muted-foreground) }
.history blockquote { margin: .25rem 0; padding: 0; border: 0; color: inherit; font-family: var(--font-heading); font-size: 1.05rem; font-style: italic; white-space: pre-line }

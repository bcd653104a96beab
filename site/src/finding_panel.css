.finding { display: grid; grid-template-columns: minmax(0, 1fr); gap: 0.75rem; scroll-margin: 1rem }
.finding > header { display: flex; align-items: center; gap: 0.5rem }
.finding h2 { flex: 1; min-width: 0; margin: 0; font-size: 1.1rem; overflow-wrap: anywhere }
.finding p { margin: 0 }

.sum { width: 100%; margin: 0; font-size: 0.92rem }
.sum :is(th, td) { height: auto; padding: 0.28rem 0; border: 0; vertical-align: middle }
.sum :where(tbody, tfoot) :where(th, td) { color: inherit; font-size: inherit; font-weight: 400 }
.sum tr > :not(:first-child) { width: 5.2rem; text-align: end; white-space: nowrap }
.sum thead th { border-bottom: 1px solid var(--border) }
.total > :is(th, td) { font-weight: 700; border-top: 1px solid var(--ink) }
.allowed { color: var(--buyer) }
.sum .over { color: var(--bad) }
.term { display: flex; align-items: center; gap: 0.45rem }
.explanation { text-wrap: balance }
.term button { flex: 0 1 auto; min-width: 0; display: flex; flex-wrap: wrap; justify-content: start; align-items: center; gap: 0 0.4rem; padding: 0.1rem 0.25rem; border-radius: 4px }
.term button:hover { background: var(--muted) }
.term :is(del, .kept) { color: var(--muted-foreground); font-size: 0.85em }
.term :global(svg) { width: 0.8rem; height: 0.8rem; color: var(--muted-foreground) }

.plan { width: 52rem }
h2, h3, p { margin: 0 }
h2:focus { outline: none }
h3 { font-size: 1rem }
footer { position: sticky; bottom: 0; display: flex; justify-content: end; gap: 0.5rem; padding-top: 0.75rem; background: var(--paper); box-shadow: 0 2rem 0 var(--paper) }
.left-open { display: block }
.left-open ul { margin: 0.3rem 0 0; padding-inline-start: 1.2em }
.between { display: flex; align-items: center; gap: 0.5rem }
.standing { display: flex; flex-wrap: wrap; align-items: center; gap: 0.1rem 0.5rem }
.standing small { flex-basis: 100%; color: var(--muted-foreground) }
.standing .request { color: var(--buyer); font-weight: 700 }

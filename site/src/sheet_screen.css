.print-bar, .sheet { max-width: 56rem; margin-inline: auto }
.print-bar { display: flex; align-items: center; justify-content: space-between; gap: 1rem; margin-bottom: 1rem }
.print-bar p { margin: 0 }
.print-bar button { flex: none }

.sheet { color-scheme: light; padding: 2.5rem 2.75rem; background: #fff; color: var(--ink); font-size: 0.9rem; box-shadow: 0 1px 3px #0003, 0 8px 28px #0001 }
.sheet > * + *, .sheet > section, .sheet > :global(svg) { margin: 1.1em 0 0 }
.sheet > header { display: flex; flex-wrap: wrap; align-items: center; justify-content: space-between; gap: 0.5em 1em }
hgroup { display: block }
hgroup p { margin: 0; font-size: 0.9em; font-weight: 700; letter-spacing: 0.1em; text-transform: uppercase }
h2 { margin: 0; font-size: 1.8em; overflow-wrap: anywhere }
h3 { margin: 0 0 0.35em; font-size: 1.05em; break-after: avoid }
ul { margin: 0; padding-inline-start: 1.2em }
li { margin: 0.1em 0; overflow-wrap: anywhere }
small { display: block; font-size: 0.85em; color: #4a5562 }
table + small { margin-top: 0.35em }

.stamp { padding: 0.25em 0.8em; border: 4px double; border-radius: 6px; color: var(--bad); font-size: 1.15em; letter-spacing: 0.08em; text-transform: uppercase; rotate: -2deg }
.stamp.agreed { color: var(--good) }

.parties { display: grid; grid-template-columns: 3fr 3fr 2fr 2fr; gap: 0; border: solid #8b96a3; border-width: 1px 0 0 1px }
.parties > div { display: block; min-width: 0; padding: 0.3em 0.6em; border: solid #8b96a3; border-width: 0 1px 1px 0 }
.parties dt { font-size: 0.8em; color: #4a5562 }
.parties dd { min-height: 1.5em; margin: 0; font-weight: 600; overflow-wrap: anywhere }
.open-items { padding: 0.6em 0.9em; border: 1px solid var(--bad); border-left-width: 4px }

table { width: 100%; border-collapse: collapse; font-size: 1em }
tr { break-inside: avoid }
th, td { height: auto; padding: 0.3em 0.5em; border: 1px solid #8b96a3; font-size: 1em; line-height: 1.25; vertical-align: middle; white-space: nowrap }
th { background: #eef1f5; color: inherit; font-size: 0.88em; font-weight: 600 }
td small, .words { white-space: normal }
.words { overflow-wrap: anywhere }
.checks :is(th, td) { padding-inline: 0.35em }
.checks td { height: 2.3em }
.checks :global(.moved) { display: block; color: inherit; text-transform: uppercase }
.reading { width: 8.5% }
.aim { font-weight: 700 }
.limit { font-weight: 700; text-align: end }
.result { color: var(--tone); font-weight: 700 }

.signatures { display: grid; grid-template-columns: repeat(3, 1fr); gap: 1.5em; padding-top: 2.8em; break-inside: avoid }
.signatures > div { padding-top: 0.25em; border-top: 1px solid }
.running-foot { display: none }

@media screen {
  .checks, .requirements { overflow-x: auto }
  .words { min-width: 9em }
}

@media screen and (max-width: 52rem) {
  .sheet { padding: 1.25rem 1rem }
  .parties { grid-template-columns: 1fr 1fr }
}

@media print {
  .print-bar { display: none }
  .sheet { max-width: none; padding: 2px; font-size: 8.5pt; box-shadow: none }
  /* This lets a usual order fit on one page, on the buyer's Letter paper as well as on A4. */
  .sheet > * + *, .sheet > section, .sheet > :global(svg) { margin-top: 0.8em }
  .sheet > :global(svg) { width: min(84%, 156mm); margin-inline: auto }
  .requirements td { padding-block: 0.1em }
  li { line-height: 1.25 }
  table + small { margin-top: 0.2em; line-height: 1.25 }
  /* The aim takes its width from the points' names, which can wrap once without a taller row. */
  .checks .words { padding-block: 0; line-height: 1.1 }
  .signatures { break-before: avoid }
  /* A browser repeats a table's foot on each page, and leaves room for it. */
  .sheet { display: table; table-layout: fixed; width: 100% }
  .running-foot { display: table-footer-group; break-inside: avoid }
  .running-foot small { padding-top: 0.9em; text-align: center; overflow-wrap: anywhere }
}

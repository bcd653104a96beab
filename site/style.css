@import "stet/look";

@palette { color: #1f5f9e; gray: cool }

:root {
  --radius: 7px;
  --font-size: 15px;
  --font-figures: ui-monospace, "SF Mono", Menlo, Consolas, "Liberation Mono", monospace;
  --desk: light-dark(#f2f4f7, #0e1319);
  --background: light-dark(#fff, #171e27);
  --paper: var(--background);
  --ink: light-dark(#17222e, #e3e9f0);
  --buyer: light-dark(#1f5f9e, #84b8ee);
  --workshop: light-dark(#6542b5, #bba4f5);
  --good: light-dark(#14733f, #5fce8f);
  --bad: light-dark(#c02626, #ff8b84);
  --doubtful: light-dark(#8f5a00, #efb84f);
  --conceded: light-dark(#0b6e7d, #5ccadb);
}

/* Whatever belongs to a drawing or a verdict takes its color from --tone. */
[data-side="buyer"] { --tone: var(--buyer) }
[data-side="workshop"] { --tone: var(--workshop) }
[data-verdict="passes"] { --tone: var(--good) }
[data-verdict="conceded"] { --tone: var(--conceded) }
[data-verdict="outside"], [data-verdict="contradictory"] { --tone: var(--bad) }
[data-verdict="uncontrolled"] { --tone: var(--doubtful) }

html, body { background: var(--desk) }
body { font-variant-numeric: tabular-nums }
main { max-width: 96rem; margin-inline: auto; padding: 1.25rem 1.5rem 3rem }

.top-bar {
  display: grid;
  grid-template-columns: minmax(0, 1fr) auto minmax(0, 1fr);
  align-items: center;
  gap: 0 1rem;
  padding: 0.5rem 1.5rem;
  background: var(--paper);
  border-bottom: 1px solid var(--border);
}
.title { display: flex; align-items: center; gap: 0.7rem }
.title > svg { flex: none; width: 2.3rem; height: 2.3rem; padding: 0.4rem; border-radius: var(--radius); background: #1f5f9e; color: #fff }
.title hgroup { display: block; min-width: 0 }
.title p, .title h1 { margin: 0; overflow: hidden; text-overflow: ellipsis; white-space: nowrap; line-height: 1.3 }
.title p { font-size: 0.78rem; color: var(--muted-foreground) }
.title h1 { font-size: 1.05rem }

/* The tabs are numbered, since they're the steps of the work. */
.steps { align-self: stretch; margin-block: -0.5rem; border: 0; box-shadow: none; counter-reset: step }
.steps [role="tab"] { height: auto; gap: 0.45rem; font-size: 1rem }
.steps [role="tab"]::before {
  counter-increment: step;
  content: counter(step) / "";
  display: grid;
  place-content: center;
  width: 1.35rem;
  height: 1.35rem;
  border-radius: 50%;
  background: var(--muted);
  font-size: 0.78rem;
}
.steps [aria-selected="true"]::before { background: var(--primary); color: var(--primary-foreground) }
[role="tabpanel"] { margin: 0; padding: 0 }

.tools { grid-column: -2; display: flex; justify-content: end; gap: 0.25rem }

.panel { padding: 1.1rem 1.25rem; background: var(--paper); border: 1px solid var(--border); border-radius: 10px }

.panel.stack { --gap: 0.7rem }
.panel h2 { margin: 0; font-size: 1.1rem }
.panel:focus { outline: none }
.problem { margin: 0; font-size: 0.9rem }
.flaw, .reopened { margin: 0 }
main > .reopened { margin-bottom: 1rem }
.panel.board { padding: 0; overflow: hidden }
.board .zoomable-buttons { inset: 0.3rem 0.3rem auto auto; flex-direction: column; gap: 2px }
.board .zoomable-buttons button { width: 1.6rem; height: 1.6rem; min-width: 0; min-height: 0; padding: 0 }

.tag, .verdict {
  flex: none;
  color: var(--tone);
  background: color-mix(in srgb, var(--tone) 12%, transparent);
  font-size: 0.82rem;
  font-weight: 600;
  white-space: nowrap;
}
.tag { padding: 0.1rem 0.35rem; border-radius: 4px; font-family: var(--font-figures) }
.verdict { display: inline-flex; align-items: center; gap: 0.3rem; padding: 0.15rem 0.6rem 0.15rem 0.45rem; border-radius: 1rem }
.verdict svg { width: 0.95rem; height: 0.95rem }

.moved, .figures .moved { color: var(--doubtful); font-size: 0.82em; font-weight: 700; white-space: nowrap }

.note { color: var(--muted-foreground); font-size: 0.87rem }

.figures { display: grid; line-height: 1.35 }
.figures small { color: var(--muted-foreground) }

/* A way to settle a dimension has its title and its button on one line, and its details below. */
.remedy { display: grid; grid-template-columns: minmax(0, 1fr) auto; align-items: center; gap: 0.3rem 0.75rem; padding-top: 0.7rem; border-top: 1px solid var(--border) }
.remedy > * { margin: 0 }
.remedy > h3 { font-size: 0.97rem }
.remedy > :not(h3, button) { grid-column: 1 / -1 }
.proposal { display: grid; grid-template-columns: repeat(auto-fill, minmax(9rem, 1fr)); gap: 0.25rem 1rem; padding: 0; list-style: none; font-size: 0.87rem }
.proposal li { margin: 0 }

.findings { margin-inline: 0; background: var(--paper); border: 1px solid var(--border); border-radius: 10px }

@media (max-width: 52rem) {
  main { padding: 1rem 0.75rem 3rem }
  .top-bar { grid-template-columns: minmax(0, 1fr) auto; padding: 0.5rem 0.75rem 0 }
  .board .zoomable-buttons { position: static; flex-direction: row; justify-content: end; padding: 0 0.4rem 0.4rem }
  .steps { grid-area: 2 / 1 / auto / -1; justify-content: space-between; min-height: 2.75rem; margin: 0 }
}

@page {
  margin: 12mm;
  @bottom-right { content: "Page " counter(page) " of " counter(pages); font: 7.5pt sans-serif; vertical-align: top; padding-top: 1mm }
}

@media print {
  html, body { background: #fff }
  main { padding: 0 }
  .top-bar, .reopened { display: none }
}

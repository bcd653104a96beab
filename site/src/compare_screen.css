.compare { display: grid; grid-template-columns: minmax(0, 1fr) 26.5rem; gap: 1.25rem; align-items: start }
.overview { display: grid; grid-template-columns: minmax(0, 1fr); gap: 0.9rem }

.summary { display: flex; flex-wrap: wrap; align-items: baseline; justify-content: space-between; gap: 0.25rem 1rem }
.summary h2 { margin: 0; font-size: 1.4rem }
.tally { display: flex; flex-wrap: wrap; gap: 0.25rem 1rem; margin: 0; padding: 0; list-style: none; font-size: 0.9rem }
.tally li { margin: 0 }
.tally li::before { content: ""; display: inline-block; width: 0.55rem; height: 0.55rem; margin-right: 0.35rem; border-radius: 50%; background: var(--tone) }

.invitation { margin: -0.5rem 0 0; color: var(--muted-foreground) }

/* The panel stays beside the table, however long that is. */
@media screen and (min-width: 70.01rem) {
  .compare > :global(.finding) { position: sticky; top: 1rem; max-height: calc(100dvh - 2rem); overflow-y: auto }
}

@media (max-width: 70rem) {
  .compare { grid-template-columns: minmax(0, 1fr) }
}

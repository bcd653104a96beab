.drawings { display: grid; grid-template-columns: 19rem minmax(0, 1fr); gap: 1rem; align-items: start }
.column { display: grid; grid-template-columns: minmax(0, 1fr); gap: 1rem }
.pair { display: flex; flex-wrap: wrap; gap: 1rem; align-items: start }
.pair > :global(.drawing) { flex: 1 1 23rem; min-width: 0 }
/* The workshop's rows have more buttons. */
.pair > :global([data-side="workshop"]) { flex-basis: 28rem }
.empty { border: 0 }

@media (max-width: 52rem) {
  .drawings { grid-template-columns: minmax(0, 1fr) }
}

.drawings { display: grid; grid-template-columns: 19rem minmax(0, 1fr); gap: 1rem; align-items: start }
.column { display: grid; grid-template-columns: minmax(0, 1fr); gap: 1rem }
.pair { display: grid; grid-template-columns: repeat(auto-fit, minmax(min(25rem, 100%), 1fr)); gap: 1rem; align-items: start }
.empty { border: 0 }

@media (max-width: 52rem) {
  .drawings { grid-template-columns: minmax(0, 1fr) }
}

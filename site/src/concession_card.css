.concession { gap: 0.55rem }
.answer, .links { display: flex; flex-wrap: wrap; align-items: center; gap: 0.5rem }
.answer :global(input) { flex: 1 1 11rem; min-width: 0; font-size: 0.9rem }
.links { gap: 0; margin-inline: -0.5rem }

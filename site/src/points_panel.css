.point-row, .new-point { display: flex; align-items: center; gap: 0.4rem }
.point-row { flex: 1; min-width: 0 }
.point-row :global(input), .new-point input { flex: 1; width: 100%; min-width: 0 }
.point-row :global(input:not(:hover, :focus)) { border-color: transparent; background: none; box-shadow: none }
.points { gap: 0.2rem; min-height: 0 }
.points > :global(li) { padding: 0 0.2rem }

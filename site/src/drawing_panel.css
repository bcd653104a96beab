.drawing { border-top: 3px solid var(--tone) }
.drawing > h2 { color: var(--tone) }
.between { display: flex; align-items: center; gap: 0.5rem }
.row-buttons { display: flex; justify-content: end }

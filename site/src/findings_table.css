.row-link { display: flex; align-items: center; gap: 0.5rem; text-align: start }
.result { justify-items: start }

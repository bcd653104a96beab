.dimension-form { display: grid; gap: 0.6rem; max-width: none }
.fields { display: grid; grid-template-columns: repeat(2, minmax(0, 1fr)); gap: 0.5rem 0.75rem }
.fields label { gap: 0.15rem; font-size: 0.9rem }
.fields :is(input, select) { width: 100%; min-width: 0 }
.ending { display: flex; flex-wrap: wrap; align-items: center; justify-content: end; gap: 0.5rem }
.ending p { flex: 1 1 12rem; margin: 0 }

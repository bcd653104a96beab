.effects { display: grid; gap: 0.4rem; margin: 0; padding: 0; list-style: none }
.effects li { display: flex; align-items: center; gap: 0.6rem; margin: 0 }
.effects li > span { flex: 1 }

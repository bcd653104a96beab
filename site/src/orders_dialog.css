.orders { width: 36rem }
header { display: flex; align-items: center; justify-content: space-between }
h2, p { margin: 0 }
.description { flex: 1; min-width: 0; overflow-wrap: anywhere }
.description small { display: block }

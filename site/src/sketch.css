.steel, .line { stroke: light-dark(#5d6b7a, #97a5b4); stroke-width: 1; stroke-linejoin: round }
.steel { fill: light-dark(#dbe1e8, #36424f) }
.line { fill: none }

.buildup { display: block; width: 100%; max-width: 30rem; font-size: 12px }
.allowed { fill: color-mix(in srgb, var(--buyer) 12%, var(--paper)); stroke: var(--buyer) }
.asked { fill: none; stroke: var(--conceded); stroke-dasharray: 4 3 }
.legend { fill: var(--buyer); text-anchor: middle; font-weight: 600 }
.bar text { fill: var(--workshop); font-family: var(--font-figures); font-weight: 700 }

/* The bars on the way are paler than the last, which is the worst case. */
.bar { --strength: 45% }
.bar.last { --strength: 100% }
.whole { fill: color-mix(in srgb, var(--workshop) var(--strength), var(--paper)) }
.beyond { fill: color-mix(in srgb, var(--bad) var(--strength), var(--paper)) }
.conceded { fill: color-mix(in srgb, var(--conceded) var(--strength), var(--paper)) }

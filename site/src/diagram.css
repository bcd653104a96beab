.diagram { display: block; width: 100%; font-size: 13px }

.caption { fill: var(--tone); font-size: 11px; font-weight: 700; letter-spacing: 0.08em }
.part { fill: var(--ink); text-anchor: end }
.name, .label { text-anchor: middle; paint-order: stroke; stroke: var(--paper); stroke-width: 5px; stroke-linejoin: round }
.name { fill: var(--ink); font-weight: 600 }
.label { fill: var(--tone); font-family: var(--font-figures); font-size: 12.5px }
.extension { stroke: var(--muted-foreground); stroke-width: 0.75; stroke-dasharray: 3 3 }
.point { fill: var(--ink) }

.band { fill: transparent }
.stroke, .origin { stroke: var(--tone); stroke-width: 1.2 }
.origin { fill: var(--paper) }
.head { fill: var(--tone) }
[data-verdict="uncontrolled"] .stroke, [data-role="subtracts"] .stroke { stroke-dasharray: 6 3 }

.selected .band, .has-selection .buyer-line:hover .band { fill: color-mix(in srgb, var(--tone) 11%, transparent) }
.selected .stroke, .selected .origin { stroke-width: 2.2 }
.selected .label { font-weight: 700; stroke: color-mix(in srgb, var(--tone) 11%, var(--paper)) }
.has-selection .buyer-line { cursor: pointer }
.has-selection .workshop-line:not(.selected) { --tone: var(--muted-foreground) }

.earphones { display: block; width: 100%; height: 100%; overflow: visible; stroke-linejoin: round }

.edge { fill: none; stroke: var(--cord-edge) }
.wire { fill: none; stroke: var(--cord); stroke-linecap: round }
.held { fill: none; stroke: var(--gold); stroke-width: 40; stroke-linecap: round; opacity: 0.85 }

.shell, .soft, .metal, .tip { stroke: var(--cord-edge); stroke-width: 8; paint-order: stroke }
.shell { fill: var(--cord) }
.soft { fill: #c5d0d6 }
.metal { fill: #e7bd62 }
.tip { fill: var(--knot) }
.band { stroke: var(--cord-edge); stroke-width: 2.5 }
.vent { stroke: #8b9ba5; stroke-width: 4; stroke-linecap: round }
.ring { fill: none; stroke: var(--knot); stroke-width: 6 }

svg { --ink: #1b1430; flex: none; stroke-linejoin: round; stroke-linecap: round }
.skin, .clothing { stroke: var(--ink); stroke-width: 1.5 }
.skin { fill: var(--seat) }
.feeler { fill: none; stroke: var(--seat); stroke-width: 3 }
.ink { fill: var(--ink) }
.trim { fill: #fff3d6 }

.face { width: 2.5rem; height: 2.2rem }
.garment-icon { width: var(--garment-size, 2rem); height: var(--garment-size, 2rem) }
.twin-number { fill: white; stroke: var(--ink); stroke-width: 14; paint-order: stroke; font-size: 56px; font-weight: 700; text-anchor: end }

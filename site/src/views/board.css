/* Lengths here are in the board's own units, where a tile's edge is 1000. */
.board { display: block; width: 100%; height: 100%; outline: none; user-select: none; -webkit-user-select: none; -webkit-tap-highlight-color: transparent }
.overlay { pointer-events: none }
text { text-anchor: middle; dominant-baseline: central; font-variant-numeric: lining-nums }

.rim { fill: var(--grout); stroke: var(--grout); stroke-width: 56; stroke-linejoin: round }
.board:focus-visible:not(.has-selection) .rim { stroke: var(--ink); stroke-width: 100 }

.tile { --face: var(--fat-tile); fill: var(--face); stroke: var(--grout); stroke-width: 20; stroke-linejoin: round; cursor: pointer; transition: fill 0.18s }
.tile.thin { --face: var(--thin-tile) }
.tile.blocked { --face: var(--blocked-tile) }
@media (hover: hover) { .tile:hover { fill: color-mix(in oklab, var(--face), var(--ink) 9%) } }
.tile.lit:not(.blocked) { --face: var(--bead) }
.tile.lit { fill: color-mix(in oklab, var(--face), var(--ribbon) 27%) }
.tile.in-stretch { fill: color-mix(in oklab, var(--face), var(--ribbon) 52%) }
.tile.selected:not(.blocked) { fill: var(--selected-tile) }
.cursor { fill: none; stroke: var(--ink); stroke-width: 52; stroke-linejoin: round }

.band, .thread { fill: none; stroke: var(--ribbon); stroke-linejoin: round }
.band { stroke-width: 160; opacity: 0.8; transition: opacity 0.18s }
.has-selection .band { opacity: 0.45 }
.has-selection .band:is(.lit, .cited) { opacity: 1 }
.thread { stroke-width: 56; stroke-linecap: round; stroke-dasharray: 0 110 }

.total circle { fill: var(--ribbon-deep); stroke: var(--paper); stroke-width: 20; transition: scale 0.18s }
.total text { font-size: 220px; font-weight: 700; letter-spacing: -8px; fill: var(--on-ribbon); transition: scale 0.18s }
.total:is(.lit, .cited) > * { scale: 1.22 }
.total.cited circle { stroke: var(--ink); stroke-width: 40 }
.total.met circle { fill: var(--paper); stroke: var(--ribbon); stroke-width: 26 }
.total.met text { fill: var(--ribbon-deep); font-weight: 500 }
.total.broken circle { fill: var(--bead); stroke: var(--alarm); stroke-width: 50; stroke-dasharray: 72 41 }
.total.broken text { fill: var(--alarm) }

.total { pointer-events: auto; cursor: pointer }

/* Lengths here are in the board's own units, where a tile's edge is 1000. */
.board { display: block; width: 100%; height: 100%; outline: none; user-select: none; -webkit-user-select: none; -webkit-tap-highlight-color: transparent }
.overlay { pointer-events: none }
text { text-anchor: middle; dominant-baseline: central; font-variant-numeric: lining-nums }

.rim { fill: var(--grout); stroke: var(--grout); stroke-width: 56; stroke-linejoin: round }
.board:focus-visible:not(.has-selection) .rim { stroke: var(--ink); stroke-width: 100 }

.tile { --face: var(--fat-tile); fill: var(--face); stroke: var(--grout); stroke-width: 20; stroke-linejoin: round; cursor: pointer; transition: fill 0.18s }
.tile.thin { --face: var(--thin-tile) }
.tile.blocked { --face: var(--blocked-tile) }
@media (hover: hover) { .tile:hover { fill: color-mix(in oklab, var(--face), var(--ink) 9%) } }
.tile.lit:not(.blocked) { --face: var(--fat-tile) }
.tile.lit { fill: color-mix(in oklab, var(--face), var(--ribbon) 27%) }
.tile.in-stretch { fill: color-mix(in oklab, var(--face), var(--ribbon) 52%) }
.tile.selected:not(.blocked) { fill: var(--selected-tile) }
.cursor { fill: none; stroke: var(--ink); stroke-width: 52; stroke-linejoin: round }

.band, .thread { fill: none; stroke: var(--ribbon); stroke-linejoin: round }
.band { stroke-width: 160; opacity: 0.8; transition: opacity 0.18s }
.has-selection .band { opacity: 0.55 }
.has-selection .band:is(.lit, .cited) { opacity: 1 }
.thread { stroke-width: 56; stroke-linecap: round; stroke-dasharray: 0 110 }

.total circle { fill: var(--ribbon-deep); stroke: var(--paper); stroke-width: 20; transition: scale 0.18s }
.total text { font-size: 220px; font-weight: 700; letter-spacing: -8px; fill: var(--on-ribbon); transition: scale 0.18s }
.total:is(.lit, .cited) > * { scale: 1.22 }
.total.cited circle { stroke: var(--ink); stroke-width: 40 }
.total.met circle { fill: var(--paper); stroke: var(--ribbon); stroke-width: 26 }
.total.met text { fill: var(--ribbon-deep); font-weight: 500 }
.total.broken .ring { fill: var(--paper); stroke: var(--alarm); stroke-width: 44; stroke-dasharray: 84 48 }

.total { pointer-events: auto; cursor: pointer }

/* A solved board blooms from the middle outward, each tile in the color of the way that it points. */
.solved:not(.has-selection) .tile { fill: var(--ribbon); stroke: var(--paper); transition: fill 0.9s calc(var(--distance) * 0.35ms), stroke 0.9s }
.solved:not(.has-selection) .tile.thin { fill: color-mix(in oklab, var(--ribbon), var(--bead) 45%) }
.solved:not(.has-selection) .tile.blocked { fill: color-mix(in oklab, var(--ribbon-deep), var(--blocked-tile) 45%) }
.solved:not(.has-selection) .band { stroke: var(--bead); stroke-width: 70; transition: stroke 1.5s, stroke-width 1.5s }
.solved:not(.has-selection) .rim { fill: var(--paper); stroke: var(--paper) }

@media (prefers-reduced-motion: reduce) { .board * { transition: none !important } }

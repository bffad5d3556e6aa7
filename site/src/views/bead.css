circle { fill: var(--bead); stroke: var(--grout); stroke-width: 10 }
text { text-anchor: middle; dominant-baseline: central; fill: var(--ink) }
.digit { font-size: 370px; font-weight: 500 }
.notes { font-style: italic; letter-spacing: 0.1em; opacity: 0.8 }

.given circle { fill: var(--given-bead) }
.given .digit { font-weight: 800 }

.repeated > circle { stroke: var(--alarm); stroke-width: 44; stroke-dasharray: 80 45 }
.repeated .digit { fill: var(--alarm) }

.nudged > circle { stroke: var(--ink); stroke-width: 70 }

/* A letter fills its bead, unless there's a digit or notes to read. Then it moves to the bead's shoulder. */
.letter circle { fill: var(--ink); stroke: none }
.letter text { fill: var(--bead); font: italic 600 330px var(--font-heading) }
.letter.aside { translate: -210px -230px; scale: 0.55 }

.welcome { display: grid; gap: 0.4rem; padding: 1rem; border-radius: var(--radius); background: var(--sheet); box-shadow: var(--lift) }
h2 { margin: 0; font-size: 1.25rem }
p, figcaption { margin: 0; color: var(--muted-foreground) }
figure { margin: 0.8rem 0 0; text-align: center }

svg { display: block; width: 100% }
polygon { fill: var(--fat-tile); stroke: var(--grout); stroke-width: 20; stroke-linejoin: round }
polygon.thin { fill: var(--thin-tile) }
path { fill: none; stroke: var(--ribbon); stroke-width: 160; opacity: 0.8 }
circle { fill: var(--bead); stroke: var(--grout); stroke-width: 10 }
text { fill: var(--ink); font-size: 370px; text-anchor: middle; dominant-baseline: central }
.tag circle { fill: var(--ribbon-deep); stroke: none }
.tag text { fill: var(--on-ribbon); font-size: 220px; font-weight: 700 }

/* A compact window, as in style.css. */
@media (max-width: 820px), (max-height: 520px), (orientation: portrait) {
  .welcome { grid-template-columns: 1fr 8.5rem; align-items: center; padding: 0.7rem; font-size: 0.9rem }
  h2 { grid-column: 1 / -1; font-size: 1.1rem }
  figure { margin: 0 }
}

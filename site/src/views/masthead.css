.masthead { display: flex; align-items: center; gap: 0.5rem; padding: 0.75rem 1.5rem 0.25rem }

/* The clock has the rest of the name's line, so that it moves nothing as it grows. */
hgroup { flex: 1; display: grid; grid-template-columns: auto minmax(0, 1fr); column-gap: 0.6em; min-width: 0; margin: 0 0 0 0.2rem; font-size: 0.85rem }
h1 { grid-column: 1 / -1; margin: 0; font-size: 1.5rem; font-weight: 600; line-height: 1.1 }
.puzzle-name { margin: 0; color: var(--muted-foreground) }

.star { flex: none; width: 2.8rem; height: 2.8rem }
.star polygon { fill: var(--ribbon); stroke: var(--paper); stroke-width: 130; stroke-linejoin: round }

/* A compact window, as in style.css. */
@media (max-width: 820px), (max-height: 520px), (orientation: portrait) {
  .masthead { gap: 0.1rem; padding: 0.4rem 0.6rem 0 }
  .masthead .star { width: 2rem }
  .masthead button { padding-inline: 0.55rem }
  h1 { font-size: 1rem }
  hgroup { font-size: 0.75rem }
}

@media (max-width: 359px) {
  hgroup { font-size: 0.68rem }
}

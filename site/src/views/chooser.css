.levels { display: grid; grid-template-columns: repeat(auto-fit, minmax(12rem, 1fr)); gap: 0.5rem; margin-block: 1rem }
.levels button { display: grid; place-content: start; gap: 0.15rem; height: auto; padding: 0.7rem 0.9rem; border-radius: var(--radius); box-shadow: inset 0 0 0 1px var(--border); text-align: start; white-space: normal }
.levels button[aria-pressed="true"] { background: var(--paper); box-shadow: inset 0 0 0 2px var(--ink) }
.levels b { font: 600 1.15rem var(--font-heading) }
small { color: var(--muted-foreground); font-weight: 400 }

/* The browser doesn't force a pressed button's colors, so its fill and all its ink are set together. */
@media (forced-colors: active) {
  .levels button[aria-pressed="true"] { background: Highlight; box-shadow: none; color: HighlightText }
  .levels small { color: inherit }
}

footer { display: flex; flex-wrap: wrap; justify-content: end; gap: 0.5rem }

h3 { margin: 1.25rem 0 0.4rem; font-size: 1rem }
.unfinished { max-height: 9rem; margin: 0; padding: 0; overflow-y: auto; list-style: none }
.unfinished li { display: flex; align-items: baseline; gap: 0.5rem; margin: 0; padding: 0.3rem 0.2rem }
.unfinished button { flex: 0 1 auto; height: auto; text-align: start; white-space: normal }
.unfinished small { margin-inline-start: auto; white-space: nowrap }
.time { flex: none; min-width: 7ch; color: var(--muted-foreground); font-size: smaller; font-variant-numeric: tabular-nums; text-align: end }

@import "stet/look";

@palette { color: #7a4a2b; gray: warm; buttons: ink }

:root {
  --radius: 10px;
  --font-heading: "Iowan Old Style", "Palatino Linotype", Palatino, Georgia, "Liberation Serif", serif;

  --paper: light-dark(#f6f0e4, #17161d);
  --sheet: light-dark(#fffcf5, #22212b);
  --ink: light-dark(#27233a, #f3eee3);
  --grout: light-dark(#8f8471, #75708c);
  --fat-tile: light-dark(#fffaef, #3d3a4b);
  --thin-tile: light-dark(#ece1c9, #302e3d);
  --blocked-tile: light-dark(#37324b, #08070b);
  --selected-tile: light-dark(#ffffff, #6a6680);
  --bead: light-dark(#ffffff, #1d1b25);
  --given-bead: light-dark(#d6cbb4, #5b576d);
  --alarm: light-dark(#d21f0e, #ff7a66);
  --lift: 0 0 0 1px light-dark(#27233a14, #ffffff14);
  --on-ribbon: light-dark(#ffffff, #17161d);
}

/* Each family of ribbons has a color, and a deeper one that small text can be read on. */
.family-rose { --ribbon: light-dark(#ec5f87, #f2799b); --ribbon-deep: light-dark(#c42b5c, #f78fac) }
.family-gold { --ribbon: light-dark(#f0a71d, #edb23f); --ribbon-deep: light-dark(#a36400, #f2bf59) }
.family-green { --ribbon: light-dark(#3fb37c, #4fc48d); --ribbon-deep: light-dark(#137d4c, #6cd6a3) }
.family-blue { --ribbon: light-dark(#3ba0e6, #55b1f0); --ribbon-deep: light-dark(#126db3, #7ac3f7) }
.family-violet { --ribbon: light-dark(#9a70e6, #ab88f2); --ribbon-deep: light-dark(#7342cc, #bda1f7) }

html, body { background: var(--paper); color: var(--ink) }
h2, h3 { font-family: var(--font-heading) }
dialog h2 { font-size: 1.5rem }

.page { display: grid; grid-template: auto minmax(0, 1fr) / minmax(0, 1fr); height: 100dvh }

.waiting { display: grid; place-content: center; justify-items: center; gap: 1rem; color: var(--muted-foreground) }
.waiting .star { width: 5rem; height: 5rem }
.waiting polygon { animation: glow 1.25s calc(var(--turn) * 0.25s - 1.25s) infinite }
@keyframes glow { to { opacity: 0.15 } }

/* A notice lies over the title, where there's nothing to press. */
.toasts { --toasts-inset: 0.5rem auto auto 0.5rem }

dialog { background: var(--sheet) }
dialog.chooser, dialog.help { width: 36rem; max-width: calc(100vw - 1.5rem) }
dialog.help [role="tablist"] { flex-wrap: wrap; row-gap: 0 }

/* The stage has a least size in every layout. The panel narrows for it, or else the page scrolls. */
.table { display: grid; grid-template: minmax(15rem, 1fr) / minmax(14.25rem, 1fr) minmax(0, 23rem); gap: 1.5rem; padding: 0.5rem 1.5rem 1rem }
.stage { --zoom-margins: 3rem 3rem; position: relative; min-height: 0; container-type: size }

/* The zoom buttons have a margin to themselves, on whichever side the patch has room to spare.
   On a large screen, another one opposite keeps the patch in the middle. */
@container (orientation: portrait) { .stage .board { padding-block: var(--zoom-margins) } }
@container (orientation: landscape) {
  .stage .board { padding-inline: var(--zoom-margins) }
  .stage .zoomable-buttons { display: flex; flex-direction: column }
}

/* The advice changes with every touch, so it has a fixed share and the keypad never moves. */
.panel { display: flex; flex-direction: column; gap: 0.6rem; align-self: center; height: min(100%, 46rem); container-type: inline-size }
.panel > footer { display: flex; align-items: center; justify-content: space-between; gap: 0.5rem }
.advice { flex: 1; min-height: 0; margin: -2px; padding: 2px; overflow-y: auto }

@media (max-width: 820px), (max-height: 520px), (orientation: portrait) {
  .stage { --zoom-margins: 0 2.2rem }
  .stage .zoomable-buttons { inset: auto 0.3rem 0 auto; gap: 2px }
  .stage button { width: 1.8rem; min-width: 0; height: 1.8rem; min-height: 0; padding: 0 }
}

/* On a phone the title is too narrow for a notice, so it lies over the advice, just above the keypad. */
@media (orientation: portrait) { .toasts { --toasts-inset: auto 1rem 9.5rem auto } }

/* The stage goes by the window's whole width, so that a scroll bar takes its room from the panel. */
@media (max-height: 520px) and (orientation: landscape) {
  .table { --least-stage: 14.25rem; grid-template-columns: max(var(--least-stage), 100vw - 24.7rem) minmax(0, 1fr); gap: 0.5rem; padding: 0.25rem 0.6rem 0.4rem }
  .panel { gap: 0.3rem }
}

/* The stage is too low to have the zoom buttons below the patch, so it needs room for them at the side. */
@media (max-height: 21.125em) { .table { --least-stage: 19.5rem } }

/* The panel goes below in an upright window, and wherever it would be narrower than a small phone's. */
@media (orientation: portrait), (width < 37.5em), (width < 40em) and (max-height: 21.125em) {
  .table { grid-template: minmax(17rem, 1fr) auto / minmax(0, 1fr); gap: 0.25rem; padding: 0 0 0.6rem }
  .panel { height: auto; gap: 0.4rem; padding-inline: 0.6rem }
  .advice { flex: none; height: clamp(9.9rem, 24dvh, 14rem) }

  /* A tall stage keeps the zoom buttons below as it widens, or their margin would shrink a wide patch. */
  @container (min-height: 820px) {
    .stage .board { padding-inline: 0; padding-block: var(--zoom-margins) }
    .stage .zoomable-buttons { flex-direction: row }
  }
}

@import "stet/look";

@palette { color: #7a4a2b; gray: warm; buttons: ink }

:root {
  --radius: 10px;
  --font-heading: "Iowan Old Style", "Palatino Linotype", Palatino, Georgia, "Liberation Serif", serif;

  --paper: light-dark(#f6f0e4, #17161d);
  --sheet: light-dark(#fffcf5, #22212b);
  --ink: light-dark(#27233a, #f3eee3);
  --grout: light-dark(#8f8471, #75708c);
  --fat-tile: light-dark(#fffaef, #3d3a4b);
  --thin-tile: light-dark(#ece1c9, #302e3d);
  --blocked-tile: light-dark(#37324b, #08070b);
  --selected-tile: light-dark(#ffffff, #6a6680);
  --bead: light-dark(#ffffff, #1d1b25);
  --given-bead: light-dark(#d6cbb4, #5b576d);
  --alarm: light-dark(#d21f0e, #ff7a66);
  --lift: 0 0 0 1px light-dark(#27233a14, #ffffff14);
  --on-ribbon: light-dark(#ffffff, #17161d);
}

/* Each family of ribbons has a color, and a deeper one that small text can be read on. */
.family-rose { --ribbon: light-dark(#ec5f87, #f2799b); --ribbon-deep: light-dark(#c42b5c, #f78fac) }
.family-gold { --ribbon: light-dark(#f0a71d, #edb23f); --ribbon-deep: light-dark(#a36400, #f2bf59) }
.family-green { --ribbon: light-dark(#3fb37c, #4fc48d); --ribbon-deep: light-dark(#137d4c, #6cd6a3) }
.family-blue { --ribbon: light-dark(#3ba0e6, #55b1f0); --ribbon-deep: light-dark(#126db3, #7ac3f7) }
.family-violet { --ribbon: light-dark(#9a70e6, #ab88f2); --ribbon-deep: light-dark(#7342cc, #bda1f7) }

html, body { background: var(--paper); color: var(--ink) }
h2, h3 { font-family: var(--font-heading) }
dialog h2 { font-size: 1.5rem }

.page { display: grid; grid-template: auto minmax(0, 1fr) / minmax(0, 1fr); height: 100dvh }

.waiting { display: grid; place-content: center; justify-items: center; gap: 1rem; color: var(--muted-foreground) }
.waiting .star { width: 5rem; height: 5rem }
.waiting polygon { animation: glow 1.25s calc(var(--turn) * 0.25s - 1.25s) infinite }
@keyframes glow { to { opacity: 0.15 } }

/* A notice lies over the title, where there's nothing to press. On a phone the title is too narrow,
   so it lies over the advice, just above the keypad. */
.toasts { --toasts-inset: 0.5rem auto auto 0.5rem }
@media (orientation: portrait) { .toasts { --toasts-inset: auto 1rem 9.5rem auto } }

dialog { background: var(--sheet) }
dialog.chooser, dialog.help { width: 36rem; max-width: calc(100vw - 1.5rem) }
dialog.help [role="tablist"] { flex-wrap: wrap; row-gap: 0 }

.stage { --zoom-margins: 3rem 3rem; position: relative; min-height: 0; container-type: size }

/* The zoom buttons have a margin to themselves, on whichever side the patch has room to spare.
   On a large screen, another one opposite keeps the patch in the middle. */
@container (orientation: portrait) { .stage .board { padding-block: var(--zoom-margins) } }
@container (orientation: landscape) {
  .stage .board { padding-inline: var(--zoom-margins) }
  .stage .zoomable-buttons { display: flex; flex-direction: column }
}

/* The advice changes with every touch, so it has a fixed share and the keypad never moves. */
.panel { display: flex; flex-direction: column; align-self: center; container-type: inline-size }
.panel > footer { display: flex; align-items: center; justify-content: space-between; gap: 0.5rem }
.advice { min-height: 0; margin: -2px; padding: 2px; overflow-y: auto }

/* A compact window is a narrow, low or upright one. Its controls and cards are smaller, in any layout.
   CSS can't name a media query, and each view keeps its rules in its own sheet, so this one is repeated
   in finish, hint_cards, keypad, masthead, nudge_card and welcome.css. Change all seven together. */
@media (max-width: 820px), (max-height: 520px), (orientation: portrait) {
  .stage { --zoom-margins: 0 2.2rem }
  .stage .zoomable-buttons { inset: auto 0.3rem 0 auto; gap: 2px }
  .stage button { width: 1.8rem; min-width: 0; height: 1.8rem; min-height: 0; padding: 0 }
}

/* Each window has just one of three layouts: the panel is below the stage, beside it, or beside it in
   a low window. In all of them Gentle patch 1 is at least 200px across its tiles. The panel narrows
   for that, or else the page scrolls.

   A limit in em is the room that some parts need, so it grows with the reader's font as they do. The
   limit in px is the compact window's. At the usual 16px, the limits in em are:

     37.5em    600px wide   --least-width, with about the panel of a 360px phone beside it
     21.125em  338px tall   any lower, and the zoom buttons don't fit below that patch
     40em      640px wide   --least-width-with-zoom, with the panel of a 320px phone beside it */
:root {
  --least-width: 14.25rem;  /* The stage in which that patch is just over 200px across. */
  --least-height: 15rem;  /* How tall the patch is in it. */
  --least-width-with-zoom: 19.5rem;  /* A square as tall as a 338px window's stage, and the zoom buttons. */
  --whole-panel: 23rem;
}

/* Below: any upright window, and any other that would leave too narrow a panel. */
@media (orientation: portrait), (width < 37.5em), (width < 40em) and (height <= 21.125em) {
  /* The page scrolls sooner than make the stage lower than 17rem, in which that patch is 228px across. */
  .table { display: grid; grid-template: minmax(17rem, 1fr) auto / minmax(0, 1fr); gap: 0.25rem; padding: 0 0 0.6rem }
  .panel { gap: 0.4rem; padding-inline: 0.6rem }
  .advice { flex: none; height: clamp(9.9rem, 24dvh, 14rem) }

  /* A tall stage keeps the zoom buttons below as it widens, or their margin would shrink a wide patch. */
  @container (min-height: 820px) {
    .stage .board { padding-inline: 0; padding-block: var(--zoom-margins) }
    .stage .zoomable-buttons { flex-direction: row }
  }
}

/* Beside: every other window. */
@media (orientation: landscape) and (width >= 40em), (orientation: landscape) and (width >= 37.5em) and (height > 21.125em) {
  .panel { height: min(100%, 46rem) }
  .advice { flex: 1 }

  @media (height > 520px) {
    .table { display: grid; grid-template: minmax(var(--least-height), 1fr) / minmax(var(--least-width), 1fr) minmax(0, var(--whole-panel)); gap: 1.5rem; padding: 0.5rem 1.5rem 1rem }
    .panel { gap: 0.6rem }
  }

  /* Beside, in a low window. The stage has what the whole panel, the gap and the padding leave. That
     goes by the window's whole width, so that a scroll bar takes its room from the panel. */
  @media (height <= 520px) {
    .table {
      --left-for-stage: calc(100vw - (var(--whole-panel) + 0.5rem + 2 * 0.6rem));
      --least-stage: var(--least-width);

      display: grid;
      grid-template: minmax(var(--least-height), 1fr) / max(var(--least-stage), var(--left-for-stage)) minmax(0, 1fr);
      gap: 0.5rem;
      padding: 0.25rem 0.6rem 0.4rem;

      @media (height <= 21.125em) { --least-stage: var(--least-width-with-zoom) }
    }
    .panel { gap: 0.3rem }
  }
}

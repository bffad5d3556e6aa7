.cards { display: flex; flex-direction: column; gap: 0.6rem }

.note, .stretch { padding: 0.8rem 1rem; border-radius: var(--radius); background: var(--sheet); box-shadow: var(--lift) }
.note h2 { margin: 0 0 0.3rem; font-size: 1.2rem }
.note p, .no-combination { margin: 0; color: var(--muted-foreground) }

.stretch { display: grid; gap: 0.55rem; background: color-mix(in oklab, var(--sheet), var(--ribbon) 13%) }
.stretch header { display: flex; align-items: center; justify-content: space-between; gap: 0.5rem }
.progress { font-size: 0.9rem; color: var(--muted-foreground) }
.progress strong { color: var(--alarm) }

.stretch-name { font-weight: 600; white-space: nowrap }
.stretch-name b { display: inline-grid; place-items: center; width: 1.9em; height: 1.9em; border-radius: 50%; background: var(--ribbon-deep); color: var(--on-ribbon) }

.combinations { display: flex; flex-wrap: wrap; gap: 0.3rem; margin: 0; padding: 0; list-style: none }
.combinations li { display: flex; margin: 0 }
.combination { position: relative; display: flex; align-items: center; justify-content: center; gap: 0.2em; min-width: 2.2rem; min-height: max(1.7rem, 24px); padding: 0 0.5rem; border-radius: 1rem; background: var(--sheet); box-shadow: inset 0 0 0 1px color-mix(in oklab, var(--ribbon), transparent 45%); color: var(--ink); font-size: 1.05rem; font-weight: 700; touch-action: manipulation }
/* A digit has one width in any weight, so that a combination keeps its place when its look changes. */
.combination span { width: 0.56em; text-align: center }
@media (hover: hover) { .combination:hover { box-shadow: inset 0 0 0 1px var(--ink) } }

.faded { background: none; box-shadow: none; color: color-mix(in oklab, var(--ink), var(--sheet) 42%); font-weight: 400 }
.faded::after { content: ""; position: absolute; inset: 0; border: 1px dashed; border-radius: inherit; opacity: 0.6 }

/* The line is drawn, since one made by the font would break between the digits. */
.struck { background: color-mix(in oklab, var(--sheet), var(--ink) 16%); box-shadow: none; font-weight: 400 }
.struck::after { content: ""; position: absolute; inset: calc(50% - 1px) 0.2rem auto; border-top: 2px solid; rotate: -6deg }

.placed { font-weight: 400; opacity: 0.55; text-decoration: underline }
:is(.faded, .struck) .placed { opacity: 1 }

.hint-switch { font-size: 0.9rem; color: var(--muted-foreground) }

/* A compact window, as in style.css. */
@media (max-width: 820px), (max-height: 520px), (orientation: portrait) {
  .cards { gap: 0.35rem }
  .note, .stretch { gap: 0.25rem; padding: 0.4rem 0.6rem; font-size: 0.9rem }
  .note h2 { font-size: 1.05rem }
  .combinations { gap: 0.2rem }
  .combination { gap: 0.08em; min-height: max(1.5rem, 24px); padding: 0 0.35rem; font-size: 0.85rem }
}

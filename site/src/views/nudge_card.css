.nudge { position: relative; display: grid; justify-items: start; gap: 0.5rem; margin-bottom: 0.6rem; padding: 0.8rem 1rem; border-radius: var(--radius); background: var(--sheet); box-shadow: inset 0 0 0 2px var(--ink) }
.nudge > .icon { position: absolute; inset: 0.3rem 0.3rem auto auto }
p, li { margin: 0 }
p, ol li:first-child { padding-right: 1.5rem }

ul, ol { display: flex; flex-wrap: wrap; gap: 0.35rem 0.9rem; margin: 0; padding: 0; font-size: 0.9rem; list-style: none }
ol { flex-direction: column }
ol li { display: grid; grid-template-columns: 7.4rem 1fr; align-items: baseline }

/* A compact window, as in style.css. */
@media (max-width: 820px), (max-height: 520px), (orientation: portrait) {
  .nudge { gap: 0.35rem; margin-bottom: 0.35rem; padding: 0.5rem 0.6rem; font-size: 0.9rem }
}

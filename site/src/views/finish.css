.finish { --paper: var(--sheet); display: grid; place-content: center; justify-items: center; gap: 0.6rem; min-height: 100%; padding: 0.75rem 2rem; border-radius: var(--radius); background: var(--sheet); box-shadow: var(--lift); text-align: center }
.finish :global(.star) { width: 6rem; height: 6rem }
h2, p { margin: 0 }
h2 { font-size: 1.7rem }
p { color: var(--muted-foreground); text-wrap: balance }
.time { color: var(--ink); font-weight: 600 }
div { display: flex; gap: 0.5rem; margin-top: 0.4rem }

@media (prefers-reduced-motion: no-preference) {
  .finish :global(.star) { animation: unfold 1.6s cubic-bezier(0.2, 0.8, 0.2, 1) }
}
@keyframes unfold { from { rotate: -144deg; scale: 0.2 } }

/* A compact window, as in style.css. */
@media (max-width: 820px), (max-height: 520px), (orientation: portrait) {
  .finish { gap: 0.2rem; padding-block: 0.4rem }
  .finish :global(.star) { display: none }
  h2 { font-size: 1.35rem }
}

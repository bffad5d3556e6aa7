.keypad { display: grid; grid-template-columns: repeat(5, 1fr); gap: 0.4rem }
.keypad button { min-width: 0; height: 3.1rem; padding: 0; font-size: 1.45rem; font-weight: 500; background: var(--sheet); touch-action: manipulation }
.keypad.penciling button { font-size: 1rem; font-style: italic }

/* The tools keep to one row, since a second would shrink the patch on a phone. */
.tools { display: flex; gap: 0.25rem }
.tools button { flex: auto; min-width: 0; padding-inline: 0; gap: 0.2rem; font-size: 0.8125rem; background: var(--sheet); touch-action: manipulation }

:is(.keypad, .tools) button { box-shadow: var(--lift) }
@media (hover: hover) { :is(.keypad, .tools) button:enabled:hover { box-shadow: 0 0 0 1px var(--ink) } }
:is(.keypad, .tools) button[aria-pressed="true"] { background: var(--ink); color: var(--sheet) }

/* A compact window, as in style.css. */
@media (max-width: 820px), (max-height: 520px), (orientation: portrait) {
  .keypad { grid-template-columns: repeat(10, 1fr); gap: 0.15rem }
  .keypad button { height: 2.9rem; font-size: 1.25rem }
}

@container (max-width: 340px) { .tools :global(svg) { display: none } }

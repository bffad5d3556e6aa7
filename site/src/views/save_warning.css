/* It stays in sight when the advice below it is scrolled. */
p { position: sticky; top: 0; z-index: 1; margin: 0 0 0.35rem; padding: 0.2rem 0.6rem; border-radius: var(--radius); background: var(--alarm); color: var(--on-ribbon); font-size: 0.85rem; font-weight: 600 }

/* The topics have one height, so that the tabs stay under the pointer. */
.topic { display: grid; align-content: start; gap: 0.8rem; min-height: min(26rem, 55dvh); padding-block: 0.5rem }
p, ol, dl { margin: 0 }
ol { padding: 0.7rem 1rem 0.7rem 2.2rem; border-radius: var(--radius); background: var(--paper) }
footer { display: flex; justify-content: end }

svg { display: block; width: 100%; border-radius: var(--radius); background: var(--paper) }
polygon { fill: var(--fat-tile); stroke: var(--grout); stroke-width: 20; stroke-linejoin: round }
polygon.thin { fill: var(--thin-tile) }
polyline { fill: none; stroke: var(--ribbon); stroke-width: 60; stroke-linejoin: round }

.slider { display: flex; align-items: center; gap: 0.75rem; font-size: 0.9rem }
.slider input { flex: 1 }

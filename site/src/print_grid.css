/* A grid takes the room that its caption leaves, up to 10 mm a square. */
.grid { display: block; flex: 1 1 0; width: 100%; min-height: 0; max-height: calc(var(--height) * var(--mm)); overflow: visible; fill: currentColor }
text { font: 600 5.2px var(--font-sans); text-anchor: middle; dominant-baseline: central; letter-spacing: -0.04em }

line { stroke: currentColor; stroke-width: calc(0.16 * var(--mm)); stroke-linecap: square; vector-effect: non-scaling-stroke }
line.heavy { stroke-width: calc(0.7 * var(--mm)) }

.answer { max-height: calc(var(--height) * 0.8 * var(--mm)) }
.answer line { stroke-width: calc(0.1 * var(--mm)) }
.answer line.heavy { stroke-width: calc(0.5 * var(--mm)) }

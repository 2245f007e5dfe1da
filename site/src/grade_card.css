.verdict { display: flex; align-items: baseline; justify-content: space-between; gap: 0.5rem }
.verdict strong { font-family: var(--font-heading); font-size: 2.25rem; line-height: 1 }
.stuck { color: var(--vermilion) }

.breakdown { padding: 0; list-style: none; font-variant-numeric: tabular-nums }
.breakdown li { display: grid; grid-template-columns: 1fr auto 3.25rem; margin: 0; padding-block: 0.35rem; border-top: 1px solid var(--border) }
.breakdown b { text-align: end }

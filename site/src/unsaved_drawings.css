h2 { font-size: 1.1rem }
.mount { height: 11rem; padding: 1.5rem; border-radius: var(--radius); background: var(--margin) }

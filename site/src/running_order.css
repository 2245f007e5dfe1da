.running-order, .star-counts { padding: 0; list-style: none }

.item { display: flex; flex: 1; align-items: center; gap: 0.75rem; min-width: 0 }
.place { flex: none; width: 3ch; font-family: var(--font-heading); font-size: 1.15rem; text-align: end }
.mount { flex: none; width: 3.5rem; height: 3.5rem; padding: 0.35rem; border-radius: var(--radius); background: var(--margin) }
.about { display: flex; flex: 1; flex-wrap: wrap; align-items: center; justify-content: space-between; gap: 0 1rem; min-width: 0; overflow-wrap: anywhere }
.about a { color: inherit; font-weight: 600 }
.about small { display: block }

.star-counts li { display: flex; justify-content: space-between; margin: 0; padding-block: 0.35rem; border-top: 1px solid var(--border) }

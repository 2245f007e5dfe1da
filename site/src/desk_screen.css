.entry { display: flex; align-items: center; gap: 0.75rem; font-weight: 600; overflow-wrap: anywhere }
.mount { flex: none; width: 3.5rem; height: 3.5rem; padding: 0.35rem; border-radius: var(--radius); background: var(--margin) }
.search { width: min(20rem, 100%) }

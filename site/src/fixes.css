.fixes { --gap: 0.25rem }
.fix { display: flex; align-items: center; justify-content: start; gap: 0.75rem; width: 100%; padding: 0.25rem; border-radius: var(--radius); text-align: start }
.fix:hover { background: var(--margin) }
.mount { flex: none; width: 3.25rem; height: 3.25rem; padding: 0.3rem; border-radius: var(--radius); background: var(--margin) }
.words { display: grid }

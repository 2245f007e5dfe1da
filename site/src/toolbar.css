.toolbar { display: flex; flex-wrap: wrap; gap: 0.5rem 1rem; padding-bottom: 0.5rem; border-bottom: 1px solid var(--border) }
.toolbar > div { display: flex; align-items: center }
.size { gap: 0.5rem; margin-inline-end: auto }
.size select { width: auto }

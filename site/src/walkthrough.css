.player { display: flex; flex-wrap: wrap; align-items: center; justify-content: center; gap: 0.25rem 0.5rem }
.player input { flex: 1 1 8rem; width: auto }
.play { width: 6rem }
.caption { width: 9.5rem; text-align: center; font-variant-numeric: tabular-nums }
.legend { text-align: center }
.step { border-color: var(--vermilion) }

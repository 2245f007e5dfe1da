.thumbnail { display: block; width: 100%; height: 100%; fill: var(--ink); shape-rendering: crispEdges }
.rating { white-space: nowrap }
.rating .stars { color: var(--gold) }
.rating .unearned { color: var(--muted-foreground); opacity: 0.6 }
.printed { color: var(--vermilion); font-weight: 600 }

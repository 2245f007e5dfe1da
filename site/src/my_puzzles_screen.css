.gallery {
  display: grid;
  grid-template-columns: repeat(auto-fill, minmax(15rem, 1fr));
  gap: 1.25rem;
  padding: 0;
  list-style: none;
}

.card { display: block; height: 100%; padding: 0; overflow: hidden; color: inherit; text-decoration: none }
.card:hover { border-color: var(--primary) }
.mount { height: 11rem; padding: 1.5rem; background: var(--margin) }

.caption { display: grid; grid-template-columns: 1fr auto; align-items: start; gap: 0.25rem 0.5rem; padding: 1rem }
.caption h2 { font-size: 1.1rem; overflow-wrap: anywhere }
.caption :global(p), .caption small { grid-column: 1 / -1 }

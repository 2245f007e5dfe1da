.reasoning { display: grid; grid-template-columns: 3.25rem minmax(0, 1fr); align-items: center; gap: 0.35rem 0.25rem }
dt { margin: 0; color: var(--muted-foreground); font-size: 0.8rem; font-weight: 400 }
dd { container-type: inline-size; margin: 0 }
.clue { font-weight: 600; word-spacing: 0.3em }

.strip {
  --square: min(1.5rem, (100cqw - 1px) / var(--columns));
  width: fit-content;
  border: solid var(--ruling);
  border-width: 1px 0 0 1px;
}

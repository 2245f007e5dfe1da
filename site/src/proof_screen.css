.controls, .sheet { width: 100%; max-width: 48rem; margin-inline: auto }
.sheet { padding: clamp(1rem, 4vw, 2.5rem); background: var(--paper); box-shadow: 0 1px 6px #0003 }
.masthead { display: flex; flex-wrap: wrap; align-items: baseline; justify-content: space-between; gap: 0.5rem; padding-bottom: 0.75rem; border-bottom: 3px double var(--ink) }
figure { margin-inline: auto; text-align: center }
.answer { width: 8rem; height: 8rem }

@media print {
  .controls { display: none }
  .sheet { padding: 0; box-shadow: none }
}

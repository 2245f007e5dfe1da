.frame { container-type: inline-size; width: 100% }

/* A square is as large as the frame's width and the window's height allow. A clue's number takes
   two thirds of a square. */
.puzzle {
  --square: min(
    2.75rem,
    (100cqw - 8px) / (var(--columns) + var(--left) * 0.66),
    max(30rem, 100vh - 17rem) / (var(--rows) + var(--top) * 0.66)
  );
  --number: calc(var(--square) * 0.66);
  display: grid;
  grid-template-columns: calc(var(--number) * var(--left) + 4px) auto;
  grid-template-rows: calc(var(--number) * var(--top)) auto;
  width: fit-content;
  margin-inline: auto;
  font-size: min(1rem, var(--square) * 0.52);
  line-height: 1;
  user-select: none;
  print-color-adjust: exact;
}

ol { display: flex; margin: 0; padding: 0; list-style: none }
li { display: flex; justify-content: end; margin: 0 }
li:nth-child(odd) { background: var(--margin) }
li.active { background: var(--vermilion); color: var(--paper); forced-color-adjust: none }
span { display: grid; place-items: center; font-weight: 600; letter-spacing: -0.06em }
.zero { font-weight: 400; opacity: 0.6 }

.column-clues { grid-column: 2 }
.column-clues li { flex-direction: column; width: var(--square) }
.column-clues span { height: var(--number) }
.row-clues { flex-direction: column }
.row-clues li { height: var(--square); padding-right: 4px }
.row-clues span { width: var(--number) }

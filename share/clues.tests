import ./picture { sketch }

test "rows are read from the left, and columns from the top" {
  clues = Clues.of(sketch("##.#. ..... #.### #..#."))
  expect clues.rows == [[2, 1], [], [1, 3], [1, 1]]
  expect clues.columns == [[1, 2], [1], [1], [1, 2], [1]]
}

test "a clue is the lengths of what's left when a line is cut at its blanks" (squares: List<Bool>) {
  text = squares.map(is_filled => if is_filled { "#" } else { " " }).join("")
  expect clue_of(squares) == text.words().list().map(run => run.size)
}

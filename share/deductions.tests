import ./line { HiddenLine, answers, clue_and_line, line_of }

fn settled(deduction: Deduction, clue: [Size], line: Str) -> List<Size> {
  deduction.settles(clue, line_of(line))
}

test "a finished line's remainder is blanked" {
  expect settled(:finished_line, [2, 1], ".##x.#.") == [0, 4, 6]
  expect settled(:finished_line, [], "...") == [0, 1, 2]
  expect settled(:finished_line, [2, 1], ".##....") == []
}

test "a gap is blanked only if it's shorter than every run" {
  expect settled(:small_gap, [3], "..x...x.") == [0, 1, 7]
  expect settled(:small_gap, [3, 2], ".x..x......") == [0]
  expect settled(:small_gap, [1, 3], "#x..x....") == []
  expect settled(:small_gap, [], "...") == []
}

test "squares are filled where a run's extreme positions overlap" {
  expect settled(:overlap, [4], "......") == [2, 3]
  expect settled(:overlap, [3], "......") == []
  expect settled(:overlap, [2, 2], ".....") == [0, 1, 3, 4]
  expect settled(:overlap, [3], "#......") == [1, 2]
  expect settled(:overlap, [3], "..x....") == [4, 5]
}

test "a square that different runs cover at the two extremes isn't filled" {
  expect settled(:overlap, [1, 1], ".....") == []
}

test "every answer agrees with a deduction" (deduction: Deduction, hidden: HiddenLine) {
  (clue, line) = clue_and_line(hidden)
  squares = deduction.settles(clue, line)
  for answer in answers(clue, line) {
    expect squares.all(at => answer[at] == (deduction is :overlap))
  }
}

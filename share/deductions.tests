import ./clues { clue_of }
import ./line { HiddenLine, answers, clue_and_line, line_of, lines_of_each_length }

fn settled(deduction: Deduction, clue: [Size], line: Str) -> List<Size> {
  deduction.settles(clue, line_of(line))
}

test "a finished line's remainder is blanked" {
  expect settled(:finished_line, [2, 1], ".##x.#.") == [0, 4, 6]
  expect settled(:finished_line, [], "...") == [0, 1, 2]
  expect settled(:finished_line, [2, 1], ".##....") == []
}

test "a gap is blanked only if it's shorter than every run" {
  expect settled(:small_gap, [3], "..x...x.") == [0, 1, 7]
  expect settled(:small_gap, [3, 2], ".x..x......") == [0]
  expect settled(:small_gap, [1, 3], "#x..x....") == []
  expect settled(:small_gap, [], "...") == []
}

test "squares are filled where a run's extreme positions overlap" {
  expect settled(:overlap, [4], "......") == [2, 3]
  expect settled(:overlap, [3], "......") == []
  expect settled(:overlap, [2, 2], ".....") == [0, 1, 3, 4]
  expect settled(:overlap, [3], "#......") == [1, 2]
  expect settled(:overlap, [3], "..x....") == [4, 5]
}

test "a square that different runs cover at the two extremes isn't filled" {
  expect settled(:overlap, [1, 1], ".....") == []
}

test "every answer agrees with a deduction" (deduction: Deduction, hidden: HiddenLine) {
  (clue, line) = clue_and_line(hidden)
  squares = deduction.settles(clue, line)
  for answer in answers(clue, line) {
    expect squares.all(at => answer[at] == (deduction is :overlap))
  }
}

test "a deduction finds all that the model does, in a line of any length" (seed: u32) {
  for (clue, line) in lines_of_each_length(seed) {
    open = List.filled_by(line.size, at => at).filter(at => line[at] is :open)
    for deduction in Deduction.all {
      marks = model_marks(deduction, clue, line)
      expect deduction.settles(clue, line) == open.filter(at => marks[at] is not :open)
    }
  }
}

// The slow model, which returns the mark that the deduction gives each square, or else `:open`.
pub fn model_marks(deduction: Deduction, clue: [Size], line: [Square]) -> List<Square> {
  ways = if deduction is :overlap { answers(clue, line) } else { [] }
  List.filled_by(line.size, at => match deduction {
    :finished_line if clue_of(line.map(square => square is :filled)) == clue => Square.blank
    :small_gap if not clue.is_empty() and clue.all(length => gap_size(line, at) < length) =>
      Square.blank
    :overlap
      if ways.all(
        way => way[at] and clue_of(way[..at + 1]).size == clue_of(ways[0][..at + 1]).size
      ) => Square.filled
    else => Square.open
  })
}

fn gap_size(line: [Square], at: Size) -> Int {
  blank_before = line[..at].find_last_where(square => square is :blank).map(it => Int(it)) else -1
  (at - blank_before - 1) + (line[at..].find(:blank) else (line.size - at))
}

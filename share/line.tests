import ./clues { Clue, clue_of }

// Reads a line such as "#.x", which has a filled square, an open one and a blank one.
pub fn line_of(text: Str) -> List<Square> {
  text.bytes.map(square => match square {
    '#' => Square.filled
    'x' => Square.blank
    else => Square.open
  })
}

// A square of a generated line, and whether the solver has settled it yet.
pub data Hidden { is_filled: Bool, is_settled: Bool }

pub type HiddenLine = List<Hidden> where it.size <= 10

pub fn clue_and_line(hidden: HiddenLine) -> (Clue, List<Square>) {
  line = hidden.map(square => match (square.is_settled, square.is_filled) {
    (false, _) => Square.open
    (true, true) => Square.filled
    (true, false) => Square.blank
  })

  (clue_of(hidden.map(square => square.is_filled)), line)
}

// The slow model, which tries every way to fill the line.
pub fn answers(clue: [Size], line: [Square]) -> List<List<Bool>> {
  var ways: List<List<Bool>> = [[]]
  for square in line {
    choices = [false, true].filter(choice => square is :open or choice == (square is :filled))
    ways = ways.flat_map(way => choices.map(choice => way + [choice]))
  }

  ways.filter(way => clue_of(way) == clue)
}

import random
import ./clues { Clue, clue_of }
import ./picture { max_side }

// Reads a line such as "#.x", which has a filled square, an open one and a blank one.
pub fn line_of(text: Str) -> List<Square> {
  text.bytes.map(square => match square {
    '#' => Square.filled
    'x' => Square.blank
    else => Square.open
  })
}

// A square of a generated line, and whether the solver has settled it yet.
pub data Hidden { is_filled: Bool, is_settled: Bool }

pub type HiddenLine = List<Hidden> where it.size <= max_side

pub fn clue_and_line(hidden: HiddenLine) -> (Clue, List<Square>) {
  line = hidden.map(square => match (square.is_settled, square.is_filled) {
    (false, _) => Square.open
    (true, true) => Square.filled
    (true, false) => Square.blank
  })

  (clue_of(hidden.map(square => square.is_filled)), line)
}

// Generated lists are mostly short, so this gives a line of every length that a picture can have.
pub fn lines_of_each_length(seed: u32) -> List<(Clue, List<Square>)> {
  var generator = random.new(seed)
  List.filled_by(max_side + 1, size => {
    (filled_in_8, settled_in_8) = (2 + generator.below(6), generator.below(8))
    hidden = List.filled_by(size, _ => Hidden {
      is_filled: generator.below(8) < filled_in_8,
      is_settled: generator.below(8) < settled_in_8,
    })

    clue_and_line(hidden)
  })
}

// The slow model, which tries the first run in every place, and then the others in what's left.
pub fn answers(clue: [Size], line: [Square]) -> List<List<Bool>> {
  var ways = List<List<Bool>>()
  length = clue.first() else {
    if not line.has(:filled) { ways.push(List.filled(line.size, false)) }
    return ways
  }

  for end in length..=line.size {
    // This is the run, with the blanks before it and one after it.
    head = List.filled_by(min(end + 1, line.size), at => end - length <= at < end)
    if could_begin(head, line) {
      for tail in answers(clue[1..], line[head.size..]) { ways.push(head + tail) }
    }
  }

  ways
}

fn could_begin(head: [Bool], line: [Square]) -> Bool {
  for at, is_filled in head {
    if line[at] is not :open and is_filled != (line[at] is :filled) { return false }
  }

  true
}

test "the model finds the answers that trying every way to fill a line does" (seed: u32) {
  for (clue, line) in lines_of_each_length(seed)[..11] {
    var ways: List<List<Bool>> = [[]]
    for square in line {
      choices = [false, true].filter(choice => square is :open or choice == (square is :filled))
      ways = ways.flat_map(way => choices.map(choice => way + [choice]))
    }

    expect answers(clue, line).sorted() == ways.filter(way => clue_of(way) == clue)
  }
}

// The three deductions. Each looks only at one line's clue and the squares that are settled in it.
import ./clues { filled_squares_add_up }
import ./extremes
import ./line { Answer, Square, all_are_found, are_forced, is_possible }

// Of two deductions that score the same, the earlier here counts as the easier.
pub table Deduction | title: Str      | mark: Square {
  finished_line     | "Finished line" | :blank
  small_gap         | "Small gap"     | :blank
  overlap           | "Overlap"       | :filled
}

// Returns the positions of the open squares that this deduction gives its mark to, in order.
pub fn Deduction.settles(self, clue: [Size], line: [Square]) -> List<Size> {
  claim are_forced(clue, line, result, @mark)

  match self {
    :finished_line => remainder(clue, line)
    :small_gap => small_gaps(clue, line)
    :overlap => overlaps(clue, line)
  }
}

// Once a line has as many filled squares as its clue asks for, the rest are blank.
fn remainder(clue: [Size], line: [Square]) -> List<Size> {
  claim are_forced(clue, line, result, :blank)

  if line.count(square => square is :filled) != clue.sum(length => Int(length)) { return [] }
  prove every answer: Answer {
    if is_possible(answer, clue, line) {
      every at, square in line { answer.squares[at] == (square is :filled) }
    }
  } by {
    filled_squares_add_up(answer.squares, clue)
    all_are_found(line, answer.squares)
  }

  open_between(line, 0, line.size)
}

// A gap lies between two blanks or edges. If it's shorter than every run, it's blank too.
fn small_gaps(clue: [Size], line: [Square]) -> List<Size> {
  claim are_forced(clue, line, result, :blank)

  shortest = clue.min() else return []
  var settled = List<Size>(), gap_start = 0
  for at in 0..=line.size {
    invariant are_forced(clue, line, settled, :blank)
    invariant 0 <= gap_start <= at and (gap_start == 0 or line[gap_start - 1] is :blank)

    if at < line.size and line[at] is not :blank { continue }
    if at - gap_start < shortest { settled.append(open_between(line, gap_start, at)) }
    gap_start = at + 1
  }

  settled
}

// A square is filled if the same run covers it at both of that run's extremes.
fn overlaps(clue: [Size], line: [Square]) -> List<Size> {
  claim are_forced(clue, line, result, :filled)

  earliest = extremes.earliest(clue, line) else return []
  latest = extremes.latest(clue, line) else return []
  var settled = List<Size>()
  for run, length in clue {
    settled.append(open_between(line, latest[run], earliest[run] + length))
  }

  settled
}

fn open_between(line: [Square], from: Size, to: Size) -> List<Size> {
  claim every at in result { from <= at < to and at < line.size and line[at] is :open }

  var found = List<Size>()
  for at in from..to {
    if line[at] is :open { found.push(at) }
  }

  found
}

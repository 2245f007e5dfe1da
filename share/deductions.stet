// The three deductions. Each looks only at one line's clue and the squares that are settled in it.
import ./clues { Placing, filled_squares_add_up }
import ./extremes { can_fit, fits }
import ./line { Answer, Square, all_are_found, are_forced, is_possible }

// Of two deductions that score the same, the earlier here counts as the easier.
pub table Deduction | title: Str      | mark: Square {
  finished_line     | "Finished line" | :blank
  small_gap         | "Small gap"     | :blank
  overlap           | "Overlap"       | :filled
}

// Returns the positions of the open squares that this deduction gives its mark to, in order.
pub fn Deduction.settles(self, clue: [Size], line: [Square]) -> List<Size> {
  claim are_forced(clue, line, result, @mark)
  claim if can_fit(clue, line) { @finds_just(clue, line, result) }

  match self {
    :finished_line => remainder(clue, line)
    :small_gap => small_gaps(clue, line)
    :overlap => overlaps(clue, line)
  }
}

// Once a line has as many filled squares as its clue asks for, the rest are blank.
fn remainder(clue: [Size], line: [Square]) -> List<Size> {
  claim are_forced(clue, line, result, :blank)
  claim Deduction.finished_line.finds_just(clue, line, result)

  if line.count(square => square is :filled) != clue.sum(length => Int(length)) { return [] }
  prove every answer: Answer {
    if is_possible(answer, clue, line) {
      every at, square in line { answer.squares[at] == (square is :filled) }
    }
  } by {
    filled_squares_add_up(answer.squares, clue)
    all_are_found(line, answer.squares)  // The answer has no filled square to spare.
  }

  open_between(line, 0, line.size)
}

// A gap lies between two blanks or edges. If it's shorter than every run, it's blank too.
fn small_gaps(clue: [Size], line: [Square]) -> List<Size> {
  claim are_forced(clue, line, result, :blank)
  claim Deduction.small_gap.finds_just(clue, line, result)

  shortest = clue.min() else return []
  var settled = List<Size>(), gap_start = 0
  for at in 0..=line.size {
    invariant 0 <= gap_start <= at and (gap_start == 0 or line[gap_start - 1] is :blank)
    invariant every inside in gap_start..min(at, line.size) { line[inside] is not :blank }
    invariant is_ascending(settled) and every found in settled {
      found < gap_start and Deduction.small_gap.finds(clue, line, found)
    }

    invariant every earlier in 0..min(gap_start, line.size) {
      if Deduction.small_gap.finds(clue, line, earlier) { settled.has(earlier) }
    }

    if at < line.size and line[at] is not :blank { continue }
    if at - gap_start < shortest { settled.append(open_between(line, gap_start, at)) }
    gap_start = at + 1
  }

  settled
}

// A square is filled if the same run covers it at both of that run's extremes.
fn overlaps(clue: [Size], line: [Square]) -> List<Size> {
  claim are_forced(clue, line, result, :filled)
  claim if can_fit(clue, line) { Deduction.overlap.finds_just(clue, line, result) }

  earliest = extremes.earliest(clue, line) else return []
  latest = extremes.latest(clue, line) else return []
  var settled = List<Size>()

  // Whatever a run covers at both of its extremes, it covers wherever it lies between them.
  prove every run, length in clue {
    every at in 0..line.size {
      if can_fit(clue, line) {
        always_covers(clue, line, run, at) == (latest[run] <= at < earliest[run] + length)
      }
    }
  }

  for run, length in clue {
    invariant every found in settled {
      any done in 0..run { latest[done] <= found < earliest[done] + clue[done] }
    }

    invariant every done in 0..run {
      every at, square in line {
        if square is :open and latest[done] <= at < earliest[done] + clue[done] { settled.has(at) }
      }
    }

    invariant if can_fit(clue, line) { is_ascending(settled) }

    settled.append(open_between(line, latest[run], earliest[run] + length))
  }

  settled
}

fn open_between(line: [Square], from: Size, to: Size) -> List<Size> {
  claim every at in result { from <= at < to and at < line.size and line[at] is :open }
  claim every at, square in line {
    if from <= at < to and square is :open { result.has(at) }
  }

  claim is_ascending(result)

  var found = List<Size>()
  for at in from..to {
    if line[at] is :open { found.push(at) }
  }

  found
}

// ## What each deduction has to find
// These follow the words of SPEC.md and NOTES.md. They call none of the code above, and never run.

// Whether this square is open, and the deduction settles it.
pub spec fn Deduction.finds(self, clue: [Size], line: [Square], at: Int) -> Bool {
  0 <= at < line.size and line[at] is :open and match self {
    :finished_line => line.count(square => square is :filled) == clue.sum(length => Int(length))
    :small_gap => is_in_small_gap(clue, line, at)
    :overlap => any run in 0..clue.size { always_covers(clue, line, run, at) }
  }
}

// Whether these are all the squares that it finds and no others, in order.
pub spec fn Deduction.finds_just(self, clue: [Size], line: [Square], positions: [Size]) -> Bool {
  is_ascending(positions)
    and (every at in positions { @finds(clue, line, at) })
    and (every at in 0..line.size {
      if @finds(clue, line, at) { positions.has(at) }
    })
}

pub spec fn is_in_small_gap(clue: [Size], line: [Square], at: Int) -> Bool {
  any start in 0..=at {
    any end in at + 1..=line.size { is_small_gap(clue, line, start, end) }
  }
}

// Whether this stretch has a blank or an edge at each end, and is shorter than every run.
spec fn is_small_gap(clue: [Size], line: [Square], start: Int, end: Int) -> Bool {
  0 <= start < end <= line.size
    and (start == 0 or line[start - 1] is :blank)
    and (end == line.size or line[end] is :blank)
    and clue.size > 0
    and every length in clue { end - start < length }
}

// Whether the run covers this square wherever it can lie, and so at both of its extremes.
pub spec fn always_covers(clue: [Size], line: [Square], run: Int, at: Int) -> Bool {
  require 0 <= run < clue.size

  every placing: Placing {
    if fits(clue, placing, line) { placing.starts[run] <= at < placing.starts[run] + clue[run] }
  }
}

spec fn is_ascending(positions: [Size]) -> Bool {
  every index, at in positions {
    every later in index + 1..positions.size { at < positions[later] }
  }
}

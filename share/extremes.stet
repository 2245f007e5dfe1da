// How far each of a line's runs can slide, given the squares that are settled.
import ./clues { Placing }
import ./line { Square }

// Returns the first square at which each run can begin, or none if the clue can't fit. Every run
// sets out from the start of the line, and moves on only when it has to.
pub fn earliest(clue: [Size], line: [Square]) -> List<Size>? {
  claim if result is some(firsts) {
    is_inside(clue, firsts, line.size) and none_is_earlier(clue, line, firsts)
  }

  // The runs really can lie there, so no run stops short of its extreme.
  claim if can_fit(clue, line) {
    result is some(firsts) and fits(clue, placing_at(firsts), line)
  }

  if clue.any(length => length > line.size) { return none }
  var starts = List<Size>.filled(clue.size, 0), run = 0
  while run < clue.size {
    invariant is_inside(clue, starts, line.size) and none_is_earlier(clue, line, starts)

    // The runs before this one have no reason to move.
    invariant every earlier in 0..run { is_at_rest(clue, line, starts, earlier) }
    decreases (starts.sum(start => line.size - start), clue.size - run)

    if must_move(clue, line, starts, run) {
      if starts[run] + clue[run] == line.size { return none }
      starts[run] += 1
      run = max(run - 1, 0)  // The run before may have to cover a square that this one has left.
    } else {
      run += 1
    }
  }

  prove every placing: Placing {
    if fits(clue, placing, line) { fits(clue, placing_at(starts), line) }
  } by {
    resting_runs_fit(clue, line, starts, placing)
  }

  starts
}

fn must_move(clue: [Size], line: [Square], starts: [Size], run: Int) -> Bool {
  (start, end) = (starts[run], starts[run] + clue[run])
  next_start = if run + 1 < clue.size { starts[run + 1] } else { line.size }
  crowds_previous = run > 0 and start <= starts[run - 1] + clue[run - 1]

  // Later runs never move back, so they can't cover a filled square that comes before them.
  crowds_previous or has(line, :blank, start, end) or has(line, :filled, end, next_start)
}

fn has(line: [Square], square: Square, from: Int, to: Int) -> Bool {
  claim result == any at in from..to { line.get(at) == square }

  from < to and line[from..to].has(square)
}

// Returns the last square at which each run can begin, by reading the line backward.
pub fn latest(clue: [Size], line: [Square]) -> List<Size>? {
  claim if result is some(lasts) {
    is_inside(clue, lasts, line.size) and none_is_later(clue, line, lasts)
  }

  claim if can_fit(clue, line) {
    result is some(lasts) and fits(clue, placing_at(lasts), line)
  }

  prove every placing: Placing {
    if fits(clue, placing, line) { can_fit(clue.reversed(), line.reversed()) }
  } by {
    mirror_fits(clue, placing, line)
  }

  margins = try earliest(clue.reversed(), line.reversed())
  starts =
    List<Size>.filled_by(clue.size, run => line.size - margins[clue.size - 1 - run] - clue[run])
  prove every placing: Placing {
    if fits(clue, placing, line) {
      every run, start in starts { placing.starts[run] <= start }
    }
  }

  prove if can_fit(clue, line) { fits(clue, placing_at(starts), line) } by {
    mirror_fits(clue.reversed(), placing_at(margins), line.reversed())
    prove placing_at(starts).starts
      == mirrored(clue.reversed(), placing_at(margins), line.size).starts
  }

  starts
}

// ## What the proofs go by

// Whether the runs could lie like this, for all that's been settled.
pub spec fn fits(clue: [Size], placing: Placing, line: [Square]) -> Bool {
  starts = placing.starts
  starts.size == clue.size
    and (every run, length in clue { length > 0 and 0 <= starts[run] <= line.size - length })
    and (every run, length in clue {
      every later in run + 1..clue.size { starts[run] + length < starts[later] }
    })
    and (every at, square in line {
      square is :open
        or (square is :filled)
          == any run, length in clue { starts[run] <= at < starts[run] + length }
    })
}

pub spec fn can_fit(clue: [Size], line: [Square]) -> Bool {
  any placing: Placing { fits(clue, placing, line) }
}

pub spec fn placing_at(starts: [Size]) -> Placing {
  Placing { starts: starts.map(start => Int(start)) }
}

pub spec fn is_inside(clue: [Size], starts: [Size], size: Int) -> Bool {
  starts.size == clue.size and every run, start in starts { start + clue[run] <= size }
}

pub spec fn none_is_earlier(clue: [Size], line: [Square], starts: [Size]) -> Bool {
  require starts.size == clue.size

  every placing: Placing {
    if fits(clue, placing, line) {
      every run, start in starts { start <= placing.starts[run] }
    }
  }
}

pub spec fn none_is_later(clue: [Size], line: [Square], starts: [Size]) -> Bool {
  require starts.size == clue.size

  every placing: Placing {
    if fits(clue, placing, line) {
      every run, start in starts { placing.starts[run] <= start }
    }
  }
}

spec fn mirrored(clue: [Size], placing: Placing, size: Int) -> Placing {
  require placing.starts.size == clue.size

  last = clue.size - 1
  Placing {
    starts: range_list(0, clue.size)
      .map(run => size - placing.starts[last - run] - clue[last - run]),
  }
}

proof fn mirror_fits(clue: [Size], placing: Placing, line: [Square]) {
  require fits(clue, placing, line)

  claim fits(clue.reversed(), mirrored(clue, placing, line.size), line.reversed())
}

// Whether the run is clear of the one before, covers no blank, and has no filled square between it
// and the next.
spec fn is_at_rest(clue: [Size], line: [Square], starts: [Size], run: Int) -> Bool {
  require starts.size == clue.size and 0 <= run < clue.size

  (start, end) = (starts[run], starts[run] + clue[run])
  next_start = if run + 1 < clue.size { starts[run + 1] } else { line.size }
  (run == 0 or starts[run - 1] + clue[run - 1] < start) and every at, square in line {
    (if start <= at < end { square is not :blank })
      and (if end <= at < next_start { square is not :filled })
  }
}

// `other` shows that no filled square comes before the first run.
proof fn resting_runs_fit(clue: [Size], line: [Square], starts: [Size], other: Placing) {
  require is_inside(clue, starts, line.size)
  require every run in 0..clue.size { is_at_rest(clue, line, starts, run) }
  require fits(clue, other, line) and every run, start in starts { start <= other.starts[run] }

  claim fits(clue, placing_at(starts), line)

  prove every run, length in clue {
    every later in run + 1..clue.size { starts[run] + length < starts[later] }
  }

  prove every at, square in line {
    if square is :filled {
      any run, length in clue { starts[run] <= at < starts[run] + length }
    }
  } by {
    prove clue.size > 0 and starts[0] <= at
    if starts.find_last_where(start => start <= at) is some(run) {
      prove is_at_rest(clue, line, starts, run)
      prove starts[run] <= at < starts[run] + clue[run]
    }
  }
}

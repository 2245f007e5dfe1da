// The clues that are printed beside a puzzle's grid.
import ./picture { Picture }

// The lengths of one line's runs of filled squares, in order.
pub type Clue = List<Size>

pub data Clues { rows: List<Clue>, columns: List<Clue> }

pub fn Clues.of(picture: Picture) -> Clues {
  claim is_answer(picture, result)

  Clues {
    rows: picture.rows.map(row => clue_of(row)),
    columns: List.filled_by(picture.width, x => clue_of(picture.rows.map(row => row[x]))),
  }
}

pub fn clue_of(squares: [Bool]) -> Clue {
  claim has_clue(squares, result)

  var clue = List<Size>()
  spec var starts: [Int] = []
  for at, is_filled in squares {
    invariant spells(clue, Placing { starts }, squares[..at])

    if not is_filled { continue }
    if at > 0 and squares[at - 1] {
      clue[clue.size - 1] += 1
    } else {
      clue.push(1)
      spec starts = starts + [at]
    }
  }

  clue
}

// ## What a clue means
// The proofs go by these definitions, which are never run.

// Where each of a clue's runs begins.
pub spec data Placing { starts: [Int] }

// Whether the runs are in order and apart, and cover just the squares that are filled.
pub spec fn spells(clue: [Size], placing: Placing, squares: [Bool]) -> Bool {
  starts = placing.starts
  starts.size == clue.size
    and (every run, length in clue { length > 0 and 0 <= starts[run] <= squares.size - length })
    and (every run, length in clue {
      every later in run + 1..clue.size { starts[run] + length < starts[later] }
    })
    and (every at, is_filled in squares {
      is_filled == any run, length in clue { starts[run] <= at < starts[run] + length }
    })
}

pub spec fn has_clue(squares: [Bool], clue: [Size]) -> Bool {
  any placing: Placing { spells(clue, placing, squares) }
}

// Whether a reader who drew this picture would have met every clue.
pub spec fn is_answer(picture: Picture, clues: Clues) -> Bool {
  clues.rows.size == picture.height
    and clues.columns.size == picture.width
    and (every y, clue in clues.rows { has_clue(picture.rows[y], clue) })
    and (every x, clue in clues.columns { has_clue(column(picture, x), clue) })
}

pub spec fn has_answer(clues: Clues) -> Bool {
  any picture: Picture { is_answer(picture, clues) }
}

pub spec fn column(picture: Picture, x: Int) -> [Bool] {
  require 0 <= x < picture.width

  picture.rows.map(row => row[x])
}

pub proof fn filled_squares_add_up(squares: [Bool], clue: [Size]) {
  require has_clue(squares, clue)

  claim adds_up(squares, clue)

  prove every placing: Placing {
    if spells(clue, placing, squares) { adds_up(squares, clue) }
  } by {
    runs_add_up(clue, placing, squares)
  }
}

spec fn adds_up(squares: [Bool], clue: [Size]) -> Bool {
  squares.count(is_filled => is_filled) == clue.sum(length => Int(length))
}

// This is by induction, which cuts the line where its last run starts.
proof fn runs_add_up(clue: [Size], placing: Placing, squares: [Bool]) {
  require spells(clue, placing, squares)

  claim adds_up(squares, clue)

  if clue.size > 0 {
    last = clue.size - 1
    (start, end) = (placing.starts[last], placing.starts[last] + clue[last])
    runs_add_up(clue[..last], Placing { starts: placing.starts[..last] }, squares[..start])
    prove squares == squares[..start] + squares[start..end] + squares[end..]
    prove squares[start..end].count(is_filled => is_filled) == clue[last]
    prove squares[end..].count(is_filled => is_filled) == 0
  }
}

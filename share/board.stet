// A puzzle's grid, as far as it has been worked out.
import ./clues { Clues, Placing, column, has_answer, has_clue, is_answer, spells }
import ./extremes { can_fit, fits }
import ./line { Square, agrees, are_forced }
import ./picture { Picture }

// Rows and columns are numbered from 0 here, and from 1 on the page.
pub type LineId = row(Size) | column(Size)

pub data Board { clues: Clues, rows: List<List<Square>> }
  where rows.size == clues.rows.size and rows.all(row => row.size == clues.columns.size)

pub fn Board.new(clues: Clues) -> Board {
  claim result.clues == clues and result.is_all_open()

  open_row = List.filled(clues.columns.size, Square.open)
  Board { clues, rows: List.filled(clues.rows.size, open_row) }
}

pub fn Board.width(self) -> Size { @clues.columns.size }
pub fn Board.height(self) -> Size { @clues.rows.size }

// The rows from the top, and then the columns from the left.
pub fn Board.line_ids(self) -> List<LineId> {
  claim every id: LineId { result.has(id) == @has(id) }
  claim every at, id in result {
    every later in at + 1..result.size { id.comes_before(result[later]) }
  }

  List.filled_by(@height(), y => LineId.row(y)) + List.filled_by(@width(), x => LineId.column(x))
}

pub fn Board.clue(self, id: LineId) -> [Size] {
  match id {
    :row(y) => @clues.rows[y]
    :column(x) => @clues.columns[x]
  }
}

pub fn Board.line(self, id: LineId) -> List<Square> {
  claim if @has(id) { result == @squares(id) }

  match id {
    :row(y) => @rows[y]
    :column(x) => @rows.map(row => row[x])
  }
}

// Returns the x and y of a square that's this far along the line.
pub fn LineId.square(self, at: Size) -> (Size, Size) {
  match self {
    :row(y) => (at, y)
    :column(x) => (x, at)
  }
}

pub fn Board.mark(edit self, id: LineId, positions: [Size], mark: Square) {
  spec is_forced = mark is not :open and (old self).forces(id, positions, mark)
  claim @clues == old @clues
  claim (old self).becomes(self, id, positions, mark)
  claim if is_forced and (old self).has_no_guess() { @has_no_guess() }
  claim if is_forced and positions.size > 0 { work_left(@rows) < work_left(old @rows) }

  for done, at in positions {
    invariant (old self).becomes(self, id, positions[..done], mark)
    invariant if is_forced and (old self).has_no_guess() { @has_no_guess() }
    invariant if is_forced {
      if done == 0 { @rows == old @rows } else { work_left(@rows) < work_left(old @rows) }
    }

    (x, y) = id.square(at)
    @rows[y][x] = mark
  }
}

pub fn Board.open_count(self) -> Int { @rows.sum(row => Int(row.count(square => square is :open))) }

pub fn Board.is_settled(self) -> Bool { not @rows.any(row => row.has(:open)) }

// ## What the proofs go by

// Whether each square that's settled is the same in every picture that meets the clues.
pub spec fn Board.has_no_guess(self) -> Bool {
  every answer: Picture {
    if is_answer(answer, @clues) {
      every y, row in @rows { agrees(row, answer.rows[y]) }
    }
  }
}

pub spec fn Board.has(self, id: LineId) -> Bool {
  match id {
    :row(y) => y < @height()
    :column(x) => x < @width()
  }
}

// These two say what `clue` and `line` have to return.
pub spec fn Board.runs(self, id: LineId) -> [Size] {
  require @has(id)

  match id {
    :row(y) => @clues.rows[y]
    :column(x) => @clues.columns[x]
  }
}

pub spec fn Board.squares(self, id: LineId) -> [Square] {
  require @has(id)

  match id {
    :row(y) => @rows[y]
    :column(x) => @rows.map(row => row[x])
  }
}

pub spec fn LineId.comes_before(self, other: LineId) -> Bool {
  match (self, other) {
    (:row(first), :row(second)) | (:column(first), :column(second)) => first < second
    (:row(_), :column(_)) => true
    (:column(_), :row(_)) => false
  }
}

pub spec fn Board.has_no_conflict(self) -> Bool {
  every id: LineId {
    if @has(id) { can_fit(@runs(id), @squares(id)) }
  }
}

pub spec fn Board.is_all_open(self) -> Bool {
  every row in @rows {
    every square in row { square is :open }
  }
}

// Whether `next` has the mark on these squares, and is otherwise the same as this board.
pub spec fn Board.becomes(self, next: Board, id: LineId, positions: [Size], mark: Square) -> Bool {
  next.clues == @clues and every y, row in @rows {
    every x, square in row {
      next.rows[y][x] == if id.covers(positions, x, y) { mark } else { square }
    }
  }
}

pub spec fn LineId.covers(self, positions: [Size], x: Int, y: Int) -> Bool {
  match self {
    :row(down) => y == down and any at in positions { at == x }
    :column(across) => x == across and any at in positions { at == y }
  }
}

pub spec fn Board.forces(self, id: LineId, positions: [Size], mark: Square) -> Bool {
  @has(id) and are_forced(@clue(id), @line(id), positions, mark)
}

pub spec fn work_left(rows: [List<Square>]) -> Int {
  rows.sum(row => row.count(square => square is :open))
}

// Each line's runs still fit where an answer has them.
pub proof fn only_guesses_conflict(board: Board) {
  require board.has_no_guess()

  claim if has_answer(board.clues) { board.has_no_conflict() }
}

// A puzzle's grid, as far as it has been worked out.
import ./clues { Clues }
import ./line { Square, agrees }
import ./picture { Picture }

// Rows and columns are numbered from 0 here, and from 1 on the page.
pub type LineId = row(Size) | column(Size)

pub data Board { clues: Clues, rows: List<List<Square>> }
  where rows.size == clues.rows.size and rows.all(row => row.size == clues.columns.size)

pub fn Board.new(clues: Clues) -> Board {
  open_row = List.filled(clues.columns.size, Square.open)
  Board { clues, rows: List.filled(clues.rows.size, open_row) }
}

pub fn Board.width(self) -> Size { @clues.columns.size }
pub fn Board.height(self) -> Size { @clues.rows.size }

// The rows from the top, and then the columns from the left.
pub fn Board.line_ids(self) -> List<LineId> {
  List.filled_by(@height(), y => LineId.row(y)) + List.filled_by(@width(), x => LineId.column(x))
}

pub fn Board.clue(self, id: LineId) -> [Size] {
  match id {
    :row(y) => @clues.rows[y]
    :column(x) => @clues.columns[x]
  }
}

pub fn Board.line(self, id: LineId) -> List<Square> {
  match id {
    :row(y) => @rows[y]
    :column(x) => @rows.map(row => row[x])
  }
}

// Returns the x and y of a square that's this far along the line.
pub fn LineId.square(self, at: Size) -> (Size, Size) {
  match self {
    :row(y) => (at, y)
    :column(x) => (x, at)
  }
}

pub fn Board.mark(edit self, id: LineId, positions: [Size], mark: Square) {
  for at in positions {
    (x, y) = id.square(at)
    @rows[y][x] = mark
  }
}

pub fn Board.open_count(self) -> Int { @rows.sum(row => Int(row.count(square => square is :open))) }

pub fn Board.is_settled(self) -> Bool { not @rows.any(row => row.has(:open)) }

// Whether every square that's settled is as it is in this picture.
pub spec fn Board.agrees_with(self, picture: Picture) -> Bool {
  @rows.size == picture.height and every y, row in @rows { agrees(row, picture.rows[y]) }
}

// What makes two pictures the same, so that the magazine doesn't print one twice.
import ./picture { Picture }

// Two pictures have the same shape if one is the other turned or mirrored, leaving out the empty
// rows and columns around its edge. It's the first in order of the eight ways to write what's left.
pub fn shape_of(picture: Picture) -> Text {
  outline = Outline.of(picture) else return ""
  turns.map(turn => written(picture, outline, turn)).min() else panic("there are eight turns")
}

// The first and last columns and rows that have a filled square.
data Outline { left: Int, right: Int, top: Int, bottom: Int }

// Returns none if the picture is blank.
fn Outline.of(picture: Picture) -> Outline? {
  used_columns = List.filled_by(picture.width, x => picture.rows.any(row => row[x]))
  used_rows = picture.rows.map(row => row.has(true))
  Outline {
    left: try used_columns.find_where(is_used => is_used),
    right: try used_columns.find_last_where(is_used => is_used),
    top: try used_rows.find_where(is_used => is_used),
    bottom: try used_rows.find_last_where(is_used => is_used),
  }
}

// A way to read a picture: from any of its four corners, by rows or by columns.
data Turn { from_right: Bool, from_bottom: Bool, by_columns: Bool }

const turns: List<Turn> = List.filled_by(8, way => Turn {
  from_right: way % 2 == 1,
  from_bottom: way / 2 % 2 == 1,
  by_columns: way >= 4,
})

// Returns text such as "#. ##", in which each word is a line.
fn written(picture: Picture, outline: Outline, turn: Turn) -> Text {
  (width, height) = (outline.right - outline.left + 1, outline.bottom - outline.top + 1)
  (line_count, line_size) = if turn.by_columns { (width, height) } else { (height, width) }
  var text = ""
  for line in 0..line_count {
    if line > 0 { text.push(' ') }
    for at in 0..line_size {
      (across, down) = if turn.by_columns { (line, at) } else { (at, line) }
      x = if turn.from_right { outline.right - across } else { outline.left + across }
      y = if turn.from_bottom { outline.bottom - down } else { outline.top + down }
      text.push(if picture.is_filled(x, y) { '#' } else { '.' })
    }
  }

  text
}

// Reads a picture such as "#. ##", in which each word is a row and # is a filled square.
pub fn sketch(text: Str) -> Picture {
  rows = text.words().list().map(word => word.bytes.map(square => square == '#'))
  Picture { width: rows[0].size, height: rows.size, rows }
}

test "x counts across and y counts down" {
  picture = Picture.drawn_by(3, 2, (x, y) => x == 2 and y == 0)
  expect picture == sketch("..# ...")
  expect picture.is_filled(2, 0) and not picture.is_filled(0, 2) and not picture.is_filled(-1, 0)
}

expect Picture.blank(2, 3).is_blank() and not sketch(".. .#").is_blank()

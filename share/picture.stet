// A contributor's picture, which is a grid of squares that are filled or blank.

pub const min_side = 2
pub const max_side = 20

pub type Side = Int where min_side <= it <= max_side, "Choose a size from 2 to 20."

// A square is true if it's filled. The top row comes first.
pub data Picture { width: Side, height: Side, rows: List<List<Bool>> }
  where rows.size == height and rows.all(row => row.size == width)

// A picture is sent and saved as text such as "#. ##", in which each word is a row. That also makes
// it one part of a form, so one device's size is never merged with another's squares.
pub Picture is Shown {
  fn text(self) -> Text {
    words = @rows.map(row => row.map(is_filled => if is_filled { "#" } else { "." }).join(""))
    words.join(" ")
  }
}

pub Picture is FromText {
  fn read(text: Str) -> Picture? {
    words = text.words().list()
    width = try Side.of((try words.first()).size)
    height = try Side.of(words.size)
    if words.any(word => word.size != width or word.bytes.any(it => it is not '#' | '.')) {
      return none
    }

    Picture { width, height, rows: words.map(word => word.bytes.map(it => it == '#')) }
  }
}

pub fn Picture.drawn_by(width: Side, height: Side, is_filled: fn(Int, Int) -> Bool) -> Picture {
  rows = List.filled_by(height, y => List.filled_by(width, x => is_filled(x, y)))
  Picture { width, height, rows }
}

pub fn Picture.blank(width: Side, height: Side) -> Picture {
  Picture.drawn_by(width, height, (_, _) => false)
}

// Everything outside the picture counts as blank.
pub fn Picture.is_filled(self, x: Int, y: Int) -> Bool {
  0 <= x < @width and 0 <= y < @height and @rows[y][x]
}

pub fn Picture.is_blank(self) -> Bool { not @rows.any(row => row.has(true)) }

pub fn Picture.with_square(self, x: Int, y: Int, is_filled: Bool) -> Picture {
  Picture.drawn_by(@width, @height, (across, down) => {
    if (across, down) == (x, y) { is_filled } else { @is_filled(across, down) }
  })
}

// The top left corner stays where it is.
pub fn Picture.resized(self, width: Side, height: Side) -> Picture {
  Picture.drawn_by(width, height, (x, y) => @is_filled(x, y))
}

// What goes off one edge comes back at the other, so nothing is lost.
pub fn Picture.shifted(self, right: Int, down: Int) -> Picture {
  Picture.drawn_by(@width, @height, (x, y) => {
    @is_filled((x - right).floor_mod(@width), (y - down).floor_mod(@height))
  })
}

pub fn Picture.mirrored(self) -> Picture {
  Picture.drawn_by(@width, @height, (x, y) => @is_filled(@width - 1 - x, y))
}

pub fn Picture.inverted(self) -> Picture {
  Picture.drawn_by(@width, @height, (x, y) => not @is_filled(x, y))
}

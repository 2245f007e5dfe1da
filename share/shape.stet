// What makes two pictures the same, so that the magazine doesn't print one twice.
import ./picture { Picture, max_side }

// Two pictures have the same shape if one is the other turned or mirrored, leaving out the empty
// rows and columns around its edge. It's text such as ".# ##", in which each word is a line.
pub fn shape_of(picture: Picture) -> Text {
  words = first_reading(picture).map(line => line.map(it => if it { "#" } else { "." }).join(""))
  words.join(" ")
}

// Of the eight ways to read what's inside the outline, this is the one that sorts first.
fn first_reading(picture: Picture) -> List<List<Bool>> {
  claim if Outline.of(picture) is some(outline) {
    (any turn: Turn { result == reading(picture, outline, turn) })
      and every turn: Turn { result <= reading(picture, outline, turn) }
  } else {
    result.is_empty()
  }

  outline = Outline.of(picture) else return []
  readings = turns.map(turn => reading(picture, outline, turn))
  prove every turn: Turn { turns.has(turn) }
  prove every turn: Turn { readings.has(reading(picture, outline, turn)) }
  readings.min() else panic("there are eight turns")
}

type Position = Int where 0 <= it < max_side

// The first and last columns and rows that have a filled square.
data Outline { left: Position, right: Position, top: Position, bottom: Position }
  where left <= right and top <= bottom

// Returns none if the picture is blank.
fn Outline.of(picture: Picture) -> Outline? {
  claim if result is some(outline) {
    outline.fits(picture)
  } else {
    every x: Int, y: Int { not has_square(picture, x, y) }
  }

  used_columns = List.filled_by(picture.width, x => picture.rows.any(row => row[x]))
  used_rows = picture.rows.map(row => row.has(true))
  Outline {
    left: try used_columns.find_where(is_used => is_used),
    right: try used_columns.find_last_where(is_used => is_used),
    top: try used_rows.find_where(is_used => is_used),
    bottom: try used_rows.find_last_where(is_used => is_used),
  }
}

// A way to read a picture: from any of its four corners, by rows or by columns.
data Turn { from_right: Bool, from_bottom: Bool, by_columns: Bool }

const turns: List<Turn> = List.filled_by(8, way => Turn {
  from_right: way % 2 == 1,
  from_bottom: way / 2 % 2 == 1,
  by_columns: way >= 4,
})

fn reading(picture: Picture, outline: Outline, turn: Turn) -> List<List<Bool>> {
  claim result.size == outline.span(turn.by_columns)
  claim every line, squares in result {
    squares.size == outline.span(not turn.by_columns) and every at, is_filled in squares {
      is_filled
        == has_square(picture, outline.square(turn, line, at).0, outline.square(turn, line, at).1)
    }
  }

  (width, height) = (outline.right - outline.left + 1, outline.bottom - outline.top + 1)
  (line_count, line_size) = if turn.by_columns { (width, height) } else { (height, width) }
  List.filled_by(line_count, line => List.filled_by(line_size, at => {
    (across, down) = if turn.by_columns { (line, at) } else { (at, line) }
    x = if turn.from_right { outline.right - across } else { outline.left + across }
    y = if turn.from_bottom { outline.bottom - down } else { outline.top + down }
    picture.is_filled(x, y)
  }))
}

// ## What the proofs go by

// A way to move a picture on an endless sheet. Swapping its axes and flipping them gives every
// quarter turn and every mirror image.
data Motion { swaps: Bool, flips_x: Bool, flips_y: Bool, right: Shift, down: Shift }

// Pictures that were any further apart than this couldn't touch.
type Shift = Int where -2 * max_side <= it <= 2 * max_side

spec fn Motion.moved(self, x: Int, y: Int) -> (Int, Int) {
  (across, down) = if @swaps { (y, x) } else { (x, y) }
  (@right + if @flips_x { -across } else { across }, @down + if @flips_y { -down } else { down })
}

spec fn has_square(picture: Picture, x: Int, y: Int) -> Bool {
  0 <= x < picture.width and 0 <= y < picture.height and picture.rows[y][x]
}

spec fn Motion.lays(self, one: Picture, other: Picture) -> Bool {
  every x: Int, y: Int { @matches_at(one, other, x, y) }
}

spec fn Motion.matches_at(self, one: Picture, other: Picture, x: Int, y: Int) -> Bool {
  (other_x, other_y) = @moved(x, y)
  has_square(one, x, y) == has_square(other, other_x, other_y)
}

// Whether one picture's filled squares can be laid exactly on the other's.
pub spec fn is_same_picture(one: Picture, other: Picture) -> Bool {
  any motion: Motion { motion.lays(one, other) }
}

spec fn Outline.span(self, is_across: Bool) -> Int {
  if is_across { @right - @left + 1 } else { @bottom - @top + 1 }
}

spec fn Outline.square(self, turn: Turn, line: Int, at: Int) -> (Int, Int) {
  (across, down) = if turn.by_columns { (line, at) } else { (at, line) }
  (
    if turn.from_right { @right - across } else { @left + across },
    if turn.from_bottom { @bottom - down } else { @top + down },
  )
}

spec fn Outline.fits(self, picture: Picture) -> Bool {
  (every x: Int, y: Int {
    if has_square(picture, x, y) { @left <= x <= @right and @top <= y <= @bottom }
  })
    and (any y: Int { has_square(picture, @left, y) })
    and (any y: Int { has_square(picture, @right, y) })
    and (any x: Int { has_square(picture, x, @top) })
    and (any x: Int { has_square(picture, x, @bottom) })
}

pub proof fn the_same_picture_has_the_same_shape(one: Picture, other: Picture) {
  claim if is_same_picture(one, other) { shape_of(one) == shape_of(other) }

  prove every motion: Motion {
    if motion.lays(one, other) { first_reading(one) == first_reading(other) }
  } by {
    undoing_lays_back(motion, one, other)
    sorts_no_later(motion, one, other)
    sorts_no_later(motion.undoing(), other, one)
  }
}

spec fn Motion.undoing(self) -> Motion {
  (across, down) = (if @flips_x { @right } else { -@right }, if @flips_y { @down } else { -@down })
  if @swaps {
    Motion { swaps: true, flips_x: @flips_y, flips_y: @flips_x, right: down, down: across }
  } else {
    Motion { ..self, right: across, down }
  }
}

proof fn undoing_lays_back(motion: Motion, one: Picture, other: Picture) {
  require motion.lays(one, other)

  claim motion.undoing().lays(other, one)

  prove every x: Int, y: Int { motion.undoing().matches_at(other, one, x, y) } by {
    (first_x, first_y) = motion.undoing().moved(x, y)
    prove motion.moved(first_x, first_y) == (x, y)
    if has_square(other, x, y) or has_square(one, first_x, first_y) {
      prove motion.matches_at(one, other, first_x, first_y)
    }
  }
}

proof fn sorts_no_later(motion: Motion, one: Picture, other: Picture) {
  require motion.lays(one, other) and motion.undoing().lays(other, one)

  claim first_reading(other) <= first_reading(one)

  if (Outline.of(one), Outline.of(other)) is (some(outline), some(other_outline)) {
    prove every turn: Turn { first_reading(other) <= reading(one, outline, turn) } by {
      reads_alike(motion, one, outline, other, other_outline, turn)
    }
  }
}

// The way to read the moved picture that gives the same lines.
spec fn Motion.carried(self, turn: Turn) -> Turn {
  Turn {
    from_right: @flips_x != if @swaps { turn.from_bottom } else { turn.from_right },
    from_bottom: @flips_y != if @swaps { turn.from_right } else { turn.from_bottom },
    by_columns: @swaps != turn.by_columns,
  }
}

proof fn reads_alike(
  motion: Motion,
  one: Picture,
  outline: Outline,
  other: Picture,
  other_outline: Outline,
  turn: Turn,
) {
  require motion.lays(one, other) and motion.undoing().lays(other, one)
  require outline.fits(one) and other_outline.fits(other)

  claim reading(one, outline, turn) == reading(other, other_outline, motion.carried(turn))

  (x1, y1) = motion.moved(outline.left, outline.top)
  (x2, y2) = motion.moved(outline.right, outline.bottom)
  prove other_outline.left == if motion.flips_x { x2 } else { x1 }
  prove other_outline.right == if motion.flips_x { x1 } else { x2 }
  prove other_outline.top == if motion.flips_y { y2 } else { y1 }
  prove other_outline.bottom == if motion.flips_y { y1 } else { y2 }

  carried = motion.carried(turn)
  (lines, other_lines) = (reading(one, outline, turn), reading(other, other_outline, carried))
  prove lines.size == other_lines.size
  prove every line, squares in lines { squares == other_lines[line] } by {
    prove squares.size == other_lines[line].size
    prove every at, is_filled in squares { is_filled == other_lines[line][at] } by {
      (x, y) = outline.square(turn, line, at)
      prove motion.moved(x, y) == other_outline.square(carried, line, at)
    }
  }
}

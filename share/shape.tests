import random
import ./picture { Side, sketch }

fn are_same(one: Str, other: Str) -> Bool { shape_of(sketch(one)) == shape_of(sketch(other)) }

test "a picture is the same however it's turned, mirrored or framed" {
  expect are_same("#.. ##. ###", each("..# .## ###", ".... #... ##.. ###.", "### .## ..#"))
  expect are_same(".#.#. ##### ##### .###. ..#..", ".##.. ####. .#### ####. .##..")
  expect are_same("#. ..", "... .#. ...") and are_same("### ...", ".# .# .#")
}

test "an empty line inside a picture counts, and so does the length of its rows" {
  expect not are_same("## ##", "#.# #.#") and not are_same("#.# #.#", "#..# #..#")
  expect not are_same("## ##", "#### ....") and not are_same("### ###", "###### ......")
}

// The slow model works on a list of the filled squares, which it turns a quarter at a time.
fn filled_squares(picture: Picture) -> List<(Int, Int)> {
  var squares = List<(Int, Int)>()
  for y in 0..picture.height {
    for x in 0..picture.width {
      if picture.rows[y][x] { squares.push((x, y)) }
    }
  }

  squares
}

fn in_corner(squares: [(Int, Int)]) -> List<(Int, Int)> {
  (left, top) = (squares.map(it => it.0).min() else 0, squares.map(it => it.1).min() else 0)
  squares.map(((x, y)) => (x - left, y - top)).sorted()
}

fn likenesses(picture: Picture) -> List<List<(Int, Int)>> {
  var squares = filled_squares(picture), found = List<List<(Int, Int)>>()
  for _ in 0..4 {
    squares = squares.map(((x, y)) => (-y, x))
    found += [in_corner(squares), in_corner(squares.map(((x, y)) => (-x, y)))]
  }

  found
}

test "of all 3 × 4 pictures, just those that the slow model matches have the same shape" {
  set_time_limit(2m)
  var by_shape = Map<Text, List<(Int, Int)>>(), by_model = Map<List<(Int, Int)>, Text>()
  for bits in 0..1 << 12 {
    picture = Picture.drawn_by(3, 4, (x, y) => (bits >> (y * 3 + x)) & 1 == 1)
    (shape, least) = (shape_of(picture), likenesses(picture).sorted()[0])
    expect by_shape.get_or_insert(shape, least) == least
    expect by_model.get_or_insert(least, shape) == shape
  }
}

test "a picture of any size keeps its shape, until a square is changed" (
  width: Side,
  height: Side,
  seed: u32,
) {
  var generator = random.new(seed)
  picture = Picture.drawn_by(width, height, (_, _) => generator.below(3) == 0)
  for squares in likenesses(picture) {
    margin = generator.below(21 - max(width, height))
    likeness = Picture.drawn_by(20, 20, (x, y) => squares.has((x - margin, y)))
    expect shape_of(likeness) == shape_of(picture)

    (x, y) = (generator.below(20), generator.below(20))
    expect shape_of(likeness.with_square(x, y, not likeness.is_filled(x, y))) != shape_of(picture)
  }
}

import ./house_rules { Points, scoring, usual_rules }
import ./picture { sketch }

test "a score adds up the points of each step" {
  // This takes two overlaps and one finished line.
  expect grade(sketch("#. ##"), usual_rules) == :solved(7, 1)
  expect grade(sketch("#. ##"), scoring(10, 20, 55)) == :solved(120, 3)
}

test "a puzzle that's stuck has no score" {
  expect grade(sketch("#. .#"), usual_rules) == :stuck(4)
  expect grade(sketch("#. ##"), scoring(none, 2, 3)) == :stuck(1)
}

test "whether a puzzle is solved doesn't depend on the points" (
  squares: u32,
  points: (Points, Points, Points),
) {
  picture = Picture.drawn_by(6, 5, (x, y) => ((squares >> (y * 6 + x)) & 1) == 1)
  rules = scoring(points.0, points.1, points.2)
  expect is_solvable(picture, rules) == is_solvable(picture, usual_rules)
}

import random
import ./clues { clue_of }
import ./deductions { Deduction, model_marks }
import ./house_rules { Points, scoring, usual_rules }
import ./line { Square }
import ./picture { sketch }
import ./samples { carp, cat, corner, heart, pagoda, slope, stair, teacup, torii }

test "a score adds up the points of each step" {
  // This takes two overlaps and one finished line.
  expect grade(sketch(corner), usual_rules) == :solved(7, 1)
  expect grade(sketch(corner), scoring(10, 20, 55)) == :solved(120, 3)
}

test "a picture's score doesn't come from starting at its top row" {
  expect grade(sketch(stair), usual_rules) == :solved(11, 1)
  turned = each(heart, ".##.. ####. .#### ####. .##..")
  expect grade(sketch(turned), usual_rules) == :solved(20, 1)
}

test "a puzzle that's stuck has no score" {
  expect grade(sketch(slope), usual_rules) == :stuck(4)
  expect grade(sketch(corner), scoring(none, 2, 3)) == :stuck(1)
}

test "whether a puzzle is solved doesn't depend on the points" (
  squares: u32,
  points: (Points, Points, Points),
) {
  picture = Picture.drawn_by(6, 5, (x, y) => ((squares >> (y * 6 + x)) & 1) == 1)
  rules = scoring(points.0, points.1, points.2)
  expect is_solvable(picture, rules) == is_solvable(picture, usual_rules)
}

// ## Large pictures
// No score is saved, so a change that moves one of these numbers regrades accepted puzzles too.

test "a large picture keeps its grade, which is the model's" {
  set_time_limit(2m)
  (text, rules, expected) = each(
    (torii, usual_rules, Grade.solved(201, 4)),
    (torii, scoring(7, 1, 4), Grade.solved(401, 5)),
    (torii, scoring(99, 99, 99), Grade.solved(9_306, 5)),
    (torii, scoring(none, 2, 3), Grade.stuck(230)),
    (carp, usual_rules, Grade.solved(165, 3)),
    (carp, scoring(9, 5, 2), Grade.solved(328, 5)),
    (carp, scoring(1, none, 3), Grade.solved(152, 3)),
    (pagoda, usual_rules, Grade.stuck(8)),
  )
  expect grade(sketch(text), rules) == expected
  expect model_grade(sketch(text), rules) == expected
}

// ## Against a slow model
// It follows the words of NOTES.md, and finds a run's extremes by trying every answer to its line.

test "a small picture gets the model's grade" (seed: u32, rules: HouseRules) {
  var generator = random.new(seed)
  picture = Picture.drawn_by(6, 5, (_, _) => generator.below(5) > 1)
  for tried in [rules, usual_rules] { expect grade(picture, tried) == model_grade(picture, tried) }
}

test "a picture of 11 to 20 squares a side gets the model's grade" (
  seed: u32,
  points: (Points, Points?, Points),
) {
  set_time_limit(2m)
  var generator = random.new(seed)
  (width, height) = (11 + generator.below(10), 11 + generator.below(10))
  picture = Picture.drawn_by(width, height, (_, _) => generator.below(3) > 0)
  rules = scoring(points.0, points.1, points.2)
  expect grade(picture, rules) == model_grade(picture, rules)
}

test "a real picture gets the model's grade" {
  set_time_limit(2m)
  picture = sketch(each(cat, teacup))
  rules = each(usual_rules, scoring(7, 1, 4))
  expect is_solvable(picture, rules) and grade(picture, rules) == model_grade(picture, rules)
}

fn model_grade(picture: Picture, rules: HouseRules) -> Grade {
  var settled = Map<(Int, Int), Square>(), total = 0
  while model_step(picture, rules, edit settled) is some(points) { total += points }
  open_count = picture.width * picture.height - settled.size
  if open_count > 0 { :stuck(open_count) } else { :solved(total, rules.stars(total)) }
}

// Takes one step, and returns its points.
fn model_step(picture: Picture, rules: HouseRules, edit settled: Map<(Int, Int), Square>) -> Int? {
  rows = List.filled_by(picture.height, y => List.filled_by(picture.width, x => (Int(x), Int(y))))
  columns = List.filled_by(picture.width, x => rows.map(row => row[x]))
  settings = [
    (Deduction.finished_line, rules.finished_line),
    (Deduction.small_gap, rules.small_gap),
    (Deduction.overlap, rules.overlap),
  ]
  for (deduction, setting) in settings.filter(it => it.1.is_allowed).sorted_by(it => it.1.points) {
    var most = List<((Int, Int), Square)>()
    for places in rows + columns {
      clue = clue_of(places.map(((x, y)) => picture.is_filled(x, y)))
      line = places.map(place => settled.get(place) else Square.open)
      var found = List<((Int, Int), Square)>()
      for at, mark in model_marks(deduction, clue, line) {
        if line[at] is :open and mark is not :open { found.push((places[at], mark)) }
      }

      if found.size > most.size { most = found }
    }

    for (place, mark) in most { settled[place] = mark }
    if not most.is_empty() { return setting.points }
  }

  none
}

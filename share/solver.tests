import random
import ./house_rules { scoring, usual_rules }
import ./line { line_of }
import ./picture { Picture, Side, sketch }
import ./samples { corner, stair }

fn attempt(text: Str, rules: HouseRules) -> Attempt { solve(Clues.of(sketch(text)), rules) }

test "the easiest step is taken each time" {
  expect attempt(corner, usual_rules).steps == [
    Step { deduction: :overlap, line: :row(1), positions: [0, 1] },
    Step { deduction: :finished_line, line: :column(1), positions: [0] },
    Step { deduction: :overlap, line: :row(0), positions: [0] },
  ]
}

test "the editor's points decide which step is the easiest" {
  expect attempt(corner, scoring(5, 5, 1)).steps == [
    Step { deduction: :overlap, line: :row(1), positions: [0, 1] },
    Step { deduction: :overlap, line: :column(0), positions: [0] },
    Step { deduction: :finished_line, line: :row(0), positions: [1] },
  ]
}

test "a deduction is applied where it settles the most squares, and a row wins a tie" {
  expect attempt(stair, usual_rules).steps == [
    Step { deduction: :overlap, line: :row(2), positions: [0, 1, 2] },
    Step { deduction: :finished_line, line: :column(2), positions: [0, 1] },
    Step { deduction: :overlap, line: :row(1), positions: [0, 1] },
    Step { deduction: :finished_line, line: :column(1), positions: [0] },
    Step { deduction: :overlap, line: :row(0), positions: [0] },
  ]
}

test "clues that have two answers leave the squares that differ open" {
  board = attempt("#.. .#. ... ###", usual_rules).board
  expect board.rows == ["..x", "..x", "xxx", "###"].map(row => line_of(row))
  expect board.open_count() == 4 and not board.is_settled()
}

test "a puzzle is stuck without a deduction that it needs, even if only blanks are left" {
  expect attempt(corner, scoring(none, 2, 3)).board.rows == [line_of("#."), line_of("##")]
  expect attempt(corner, scoring(none, none, none)).steps.is_empty()
}

test "the steps lead to the board, which never differs from the picture" (
  width: Side,
  height: Side,
  seed: u32,
  rules: HouseRules,
) {
  var generator = random.new(seed)
  picture = Picture.drawn_by(width, height, (_, _) => generator.below(3) > 0)
  Attempt { steps, board } = solve(Clues.of(picture), rules)
  expect replay(Clues.of(picture), steps) == board
  expect steps.sum(step => Int(step.positions.size)) + board.open_count() == width * height
  for y, row in board.rows {
    for x, square in row {
      expect square is :open or (square is :filled) == picture.is_filled(x, y)
    }
  }
}

// Proves that the solver's order of steps never costs a contributor their puzzle: where it's stuck,
// allowed steps in any other order would be too. That's because settling more of a line never stops
// a deduction from finding a square. None of this runs.
import ./board { Board, LineId, work_left }
import ./clues { Placing, column, filled_squares_add_up, has_clue, is_answer, spells }
import ./deductions { Deduction }
import ./extremes { fits }
import ./house_rules { HouseRules }
import ./line { Square, agrees, all_are_found }
import ./picture { Picture }
import ./rulebook { Working, can_be_settled, has_no_step, is_allowed, is_available, leads_to }
import ./solver { Step }

pub proof fn no_order_gets_further(end: Board, answer: Picture, rules: HouseRules) {
  require is_dead_end(end, answer, rules)

  claim if can_be_settled(end.clues, rules) { work_left(end.rows) == 0 }

  prove every working: Working {
    if working.is_fair(end.clues, rules) { is_behind(working.boards[working.steps.size], end) }
  } by {
    stays_behind(working, working.steps.size, end, answer, rules)
  }
}

spec fn is_dead_end(end: Board, answer: Picture, rules: HouseRules) -> Bool {
  is_answer(answer, end.clues) and end.has_no_guess() and has_no_step(end, rules)
}

// Whether `further` has every mark that `board` has.
spec fn is_behind(board: Board, further: Board) -> Bool {
  board.clues == further.clues and every y, row in board.rows { is_part_of(row, further.rows[y]) }
}

spec fn is_part_of(line: [Square], further: [Square]) -> Bool {
  line.size == further.size
    and every at, square in line { square is :open or square == further[at] }
}

proof fn stays_behind(
  working: Working,
  count: Int,
  end: Board,
  answer: Picture,
  rules: HouseRules,
) {
  require is_dead_end(end, answer, rules) and working.is_fair(end.clues, rules)
  require 0 <= count <= working.steps.size

  claim is_behind(working.boards[count], end)

  if count > 0 {
    stays_behind(working, count - 1, end, answer, rules)
    (board, next) = (working.boards[count - 1], working.boards[count])
    step_stays_behind(working.steps[count - 1], board, next, end, answer, rules)
  }
}

proof fn step_stays_behind(
  step: Step,
  board: Board,
  next: Board,
  end: Board,
  answer: Picture,
  rules: HouseRules,
) {
  require is_dead_end(end, answer, rules) and is_behind(board, end)
  require is_allowed(step, board, rules) and leads_to(step, board, next)

  claim is_behind(next, end)

  (deduction, id) = (step.deduction, step.line)
  answer_line = match id {
    :row(y) => answer.rows[y]
    :column(x) => column(answer, x)
  }

  prove every at in step.positions { end.squares(id).get(at) == deduction.mark } by {
    is_still_found(deduction, end.runs(id), board.squares(id), end.squares(id), answer_line, at)
  }
}

proof fn is_still_found(
  deduction: Deduction,
  clue: [Size],
  line: [Square],
  further: [Square],
  answer: [Bool],
  at: Int,
) {
  require has_clue(answer, clue) and agrees(further, answer)
  require is_part_of(line, further) and deduction.finds(clue, line, at)

  claim further[at] == deduction.mark or deduction.finds(clue, further, at)

  // Settling squares only rules placings out, so an overlap can only grow.
  prove every placing: Placing {
    if fits(clue, placing, further) { fits(clue, placing, line) }
  }

  if deduction is :finished_line {
    filled_squares_add_up(answer, clue)
    all_are_found(line, answer)
  }
}

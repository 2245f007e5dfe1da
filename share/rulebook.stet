// How a puzzle has to be solved, in the words of SPEC.md and NOTES.md. None of this runs: it's what
// the solver is proved against. deductions.stet ends with what each deduction `finds` in a line.
import ./board { Board, LineId, work_left }
import ./clues { Clues }
import ./deductions { Deduction }
import ./grading { Grade }
import ./house_rules { HouseRules }
import ./solver { Step }

// Whether the editor allows this deduction, and it would settle a square of this line.
pub spec fn is_available(
  deduction: Deduction,
  line: LineId,
  board: Board,
  rules: HouseRules,
) -> Bool {
  rules.allows(deduction) and finds_any(deduction, line, board)
}

pub spec fn finds_any(deduction: Deduction, line: LineId, board: Board) -> Bool {
  board.has(line) and any at in 0..board.squares(line).size {
    deduction.finds(board.runs(line), board.squares(line), at)
  }
}

pub spec fn has_no_step(board: Board, rules: HouseRules) -> Bool {
  every deduction: Deduction {
    every line: LineId { not is_available(deduction, line, board, rules) }
  }
}

// A step is one deduction on one line, and settles all that it finds there.
pub spec fn is_allowed(step: Step, board: Board, rules: HouseRules) -> Bool {
  opaque

  is_available(step.deduction, step.line, board, rules)
    and step.deduction.finds_just(board.runs(step.line), board.squares(step.line), step.positions)
}

pub spec fn is_easiest(step: Step, board: Board, rules: HouseRules) -> Bool {
  opaque

  every deduction: Deduction {
    every line: LineId {
      if is_available(deduction, line, board, rules) {
        if deduction == step.deduction {
          not is_better_line(deduction, line, step.line, board)
        } else {
          rules.is_easier(step.deduction, deduction)
        }
      }
    }
  }
}

// The better line is the one where the deduction settles more squares, or else the earlier one.
pub spec fn is_better_line(
  deduction: Deduction,
  line: LineId,
  other: LineId,
  board: Board,
) -> Bool {
  (count, other_count) = (found_count(deduction, line, board), found_count(deduction, other, board))
  count > other_count or (count == other_count and line.comes_before(other))
}

pub spec fn found_count(deduction: Deduction, line: LineId, board: Board) -> Int {
  opaque

  if not board.has(line) { return 0 }
  squares = board.squares(line)
  range_list(0, squares.size).count(at => deduction.finds(board.runs(line), squares, at))
}

// A reader's steps, with the board before each of them and after the last.
pub spec data Working { steps: [Step], boards: [Board] }

// Whether it starts from an empty grid, and takes only allowed steps, in any order.
pub spec fn Working.is_fair(self, clues: Clues, rules: HouseRules) -> Bool {
  @boards.size == @steps.size + 1
    and (every board in @boards { board.clues == clues })
    and @boards[0].is_all_open()
    and every at, step in @steps {
      is_allowed(step, @boards[at], rules) and leads_to(step, @boards[at], @boards[at + 1])
    }
}

pub spec fn leads_to(step: Step, board: Board, next: Board) -> Bool {
  opaque

  board.becomes(
    next,
    step.line,
    step.positions,
    if step.deduction is :overlap { :filled } else { :blank },
  )
}

// Whether allowed steps, in some order, leave no square open.
pub spec fn can_be_settled(clues: Clues, rules: HouseRules) -> Bool {
  any working: Working {
    working.is_fair(clues, rules) and work_left(working.boards[working.steps.size].rows) == 0
  }
}

// Whether it's fair, takes the easiest step each time, and goes on until there's none.
pub spec fn Working.is_by_the_book(self, clues: Clues, rules: HouseRules) -> Bool {
  @is_fair(clues, rules)
    and (every at, step in @steps { is_easiest(step, @boards[at], rules) })
    and has_no_step(@boards[@steps.size], rules)
}

pub spec fn Working.earns(self, grade: Grade, rules: HouseRules) -> Bool {
  @boards.last() is some(board) and is_grade_for(grade, @steps, board, rules)
}

// Each step scores its deduction's points once. Any score has a star, and may earn four more.
pub spec fn is_grade_for(grade: Grade, steps: [Step], board: Board, rules: HouseRules) -> Bool {
  match grade {
    :stuck(open_count) => open_count == work_left(board.rows) and open_count > 0
    :solved(score, stars) => work_left(board.rows) == 0
      and score == steps.sum(step => Int(rules.points(step.deduction)))
      and stars == 1 + min(score / rules.points_per_star, 4)
  }
}

// ## The rulebook leaves no choice
// So any solver that's proved against it gives the same scores, and regrades nothing.

pub proof fn gives_one_grade(first: Working, second: Working, clues: Clues, rules: HouseRules) {
  require first.is_by_the_book(clues, rules) and second.is_by_the_book(clues, rules)

  claim first.steps == second.steps
  claim every grade: Grade {
    every other: Grade {
      if first.earns(grade, rules) and second.earns(other, rules) { grade == other }
    }
  }

  count = min(first.steps.size, second.steps.size)
  begin_alike(first, second, clues, rules, count)
}

proof fn begin_alike(first: Working, second: Working, clues: Clues, rules: HouseRules, count: Int) {
  require first.is_by_the_book(clues, rules) and second.is_by_the_book(clues, rules)
  require 0 <= count <= min(first.steps.size, second.steps.size)

  claim first.boards[count] == second.boards[count]
  claim every at in 0..count { first.steps[at] == second.steps[at] }

  if count > 0 {
    last = count - 1
    begin_alike(first, second, clues, rules, last)
    one_step_is_easiest(first.steps[last], second.steps[last], first.boards[last], rules)
  }
}

proof fn one_step_is_easiest(step: Step, other: Step, board: Board, rules: HouseRules) {
  require is_allowed(step, board, rules) and is_easiest(step, board, rules)
  require is_allowed(other, board, rules) and is_easiest(other, board, rules)

  claim step == other

  same_members_sorted(step.positions, other.positions, (a, b) => a < b)
}

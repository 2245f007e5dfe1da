// Solves a puzzle as a reader would, from its clues alone. The page and the server both run this.
//
// Each function's promise comes first, in the rulebook's terms. That only covers clues that have an
// answer, as every picture's do, and boards with no conflict. The claims that follow it, by
// `is_spent`, say less but cover any clues, which is why they stay.
import ./board { Board, LineId, only_guesses_conflict, work_left }
import ./clues { Clues, has_answer }
import ./deductions { Deduction }
import ./findings { Findings }
import ./house_rules { HouseRules }
import ./rulebook {
  Working, finds_any, found_count, has_no_step, is_allowed, is_better_line, is_easiest, leads_to,
}

// One deduction on one line, with the positions in that line of the squares that it settles.
pub data Step { deduction: Deduction, line: LineId, positions: List<Size> }

// The steps that were taken, and the board that they left. It's stuck if that isn't settled.
pub data Attempt { steps: List<Step>, board: Board }

pub fn solve(clues: Clues, rules: HouseRules) -> Attempt {
  // It takes just the steps that the rulebook asks for.
  claim if has_answer(clues) {
    any working: Working {
      working.is_by_the_book(clues, rules) and result.shows(working)
    }
  }

  // Whatever the clues, it ends, never guesses, and takes allowed steps until none is left.
  claim terminates
  claim result.board.clues == clues and result.board.has_no_guess()
  claim every step in result.steps { rules.allows(step.deduction) }
  claim every deduction: Deduction {
    if rules.allows(deduction) { is_spent(deduction, result.board) }
  }

  var board = Board(clues), steps = List<Step>(), findings = Findings()
  spec var boards: [Board] = [board]
  proof only_guesses_conflict(board)
  while easiest_step(board, rules, edit findings) is some(step) {
    invariant board.clues == clues and board.has_no_guess()
    invariant boards.size == steps.size + 1 and boards[steps.size] == board
    invariant if has_answer(clues) {
      board.has_no_conflict()
        and Working { steps, boards }.is_fair(clues, rules)
        and every at, taken in steps { is_easiest(taken, boards[at], rules) }
    }

    decreases work_left(board.rows)

    step.apply(edit board)
    proof only_guesses_conflict(board)
    prove leads_to(step, boards[steps.size], board)
    steps.push(step)
    spec boards = boards + [board]
  }

  prove if has_answer(clues) { Working { steps, boards }.is_by_the_book(clues, rules) }
  Attempt { steps, board }
}

fn easiest_step(board: Board, rules: HouseRules, edit findings: Findings) -> Step? {
  // It's the rulebook's next step, if there is one.
  claim if board.has_no_conflict() {
    if result is some(step) {
      is_allowed(step, board, rules) and is_easiest(step, board, rules)
    } else {
      has_no_step(board, rules)
    }
  }

  // On any board, the step is allowed and isn't a guess. No allowed deduction that scores less, or
  // none at all if it's stuck, could settle a square.
  claim if result is some(step) { rules.allows(step.deduction) and step.follows_from(board) }
  claim every other: Deduction {
    if rules.allows(other) {
      is_spent(other, board)
        or (result is some(step) and rules.points(step.deduction) <= rules.points(other))
    }
  }

  for deduction in rules.easiest_first() {
    if best_step(board, deduction, edit findings) is some(step) { return step }
  }

  none
}

// Takes the line where the deduction settles the most squares, and the first of those that tie.
fn best_step(board: Board, deduction: Deduction, edit findings: Findings) -> Step? {
  // The step settles all that the rulebook finds in its line, and no line is better.
  claim if board.has_no_conflict() and result is some(step) {
    finds_any(deduction, step.line, board)
      and deduction.finds_just(board.runs(step.line), board.squares(step.line), step.positions)
  }

  claim every line: LineId {
    if board.has_no_conflict() and finds_any(deduction, line, board) {
      result is some(step) and not is_better_line(deduction, line, step.line, board)
    }
  }

  // On any board, the step isn't a guess, and there's one unless the deduction is spent.
  claim if result is some(step) {
    step.deduction == deduction and step.follows_from(board)
  } else {
    is_spent(deduction, board)
  }

  var best: Step? = none
  lines = board.line_ids()
  for done, line in lines {
    invariant if best is some(step) {
      step.deduction == deduction and step.follows_from(board) and lines[..done].has(step.line)
    } else {
      every earlier in lines[..done] {
        deduction.settles(board.clue(earlier), board.line(earlier)).is_empty()
      }
    }

    invariant if board.has_no_conflict() and best is some(step) {
      deduction.finds_just(board.runs(step.line), board.squares(step.line), step.positions)
        and step.positions.size == found_count(deduction, step.line, board)
    }

    invariant every earlier in lines[..done] {
      if board.has_no_conflict() and finds_any(deduction, earlier, board) {
        best is some(step) and not is_better_line(deduction, earlier, step.line, board)
      }
    }

    positions = findings.settled_by(deduction, board.clue(line), board.line(line))
    proof counts_what_is_found(deduction, line, board, positions)
    prove if board.has_no_conflict() {
      positions.size == found_count(deduction, line, board)
        and finds_any(deduction, line, board) == (positions.size > 0)
    }

    prove if best is some(step) { step.line.comes_before(line) }
    if positions.size > (best?.positions.size else 0) { best = Step { deduction, line, positions } }
  }

  best
}

pub fn Step.apply(self, edit board: Board) { board.mark(@line, @positions, @deduction.mark) }

// Returns the board as it was after these steps.
pub fn replay(clues: Clues, steps: [Step]) -> Board {
  var board = Board(clues)
  for step in steps { step.apply(edit board) }
  board
}

pub spec fn Attempt.shows(self, working: Working) -> Bool {
  @steps == working.steps and working.boards.last() == @board
}

spec fn Step.follows_from(self, board: Board) -> Bool {
  @positions.size > 0 and board.forces(@line, @positions, @deduction.mark)
}

// Whether the deduction would settle nothing in any line. This goes by the code of `settles`, where
// the rulebook goes by `finds`. The two are only proved to agree on a board with no conflict.
spec fn is_spent(deduction: Deduction, board: Board) -> Bool {
  every line: LineId {
    if board.has(line) {
      deduction.settles(board.clue(line), board.line(line)).is_empty()
    }
  }
}

proof fn counts_what_is_found(deduction: Deduction, line: LineId, board: Board, positions: [Size]) {
  require board.has(line)

  claim if deduction.finds_just(board.runs(line), board.squares(line), positions) {
    positions.size == found_count(deduction, line, board)
      and finds_any(deduction, line, board) == (positions.size > 0)
  }

  (clue, squares) = (board.runs(line), board.squares(line))
  if deduction.finds_just(clue, squares, positions) {
    found = range_list(0, squares.size).filter(at => deduction.finds(clue, squares, at))
    listed = positions.map(at => Int(at))
    prove every index, at in listed { at == positions[index] and found.has(at) }
    prove every at in found { positions.has(at) and listed.has(at) }
    same_members_sorted(listed, found, (a, b) => a < b)
  }
}

// Solves a puzzle as a reader would, from its clues alone. The page and the server both run this.
import ./board { Board, LineId }
import ./clues { Clues, is_answer }
import ./deductions { Deduction }
import ./house_rules { HouseRules }
import ./picture { Picture }

// One deduction on one line, with the positions in that line of the squares that it settles.
pub data Step { deduction: Deduction, line: LineId, positions: List<Size> }

// The steps that were taken, and the board that they left. It's stuck if that isn't settled.
pub data Attempt { steps: List<Step>, board: Board }

pub fn solve(clues: Clues, rules: HouseRules) -> Attempt {
  var board = Board(clues), steps = List<Step>()
  while easiest_step(board, rules) is some(step) {
    step.apply(edit board)
    steps.push(step)
  }

  Attempt { steps, board }
}

fn easiest_step(board: Board, rules: HouseRules) -> Step? {
  for deduction in rules.easiest_first() {
    if first_step(board, deduction) is some(step) { return step }
  }

  none
}

fn first_step(board: Board, deduction: Deduction) -> Step? {
  for line in board.line_ids() {
    positions = deduction.settles(board.clue(line), board.line(line))
    if not positions.is_empty() { return Step { deduction, line, positions } }
  }

  none
}

pub fn Step.apply(self, edit board: Board) { board.mark(@line, @positions, @deduction.mark) }

// Returns the board as it was after these steps.
pub fn replay(clues: Clues, steps: [Step]) -> Board {
  var board = Board(clues)
  for step in steps { step.apply(edit board) }
  board
}

// How a puzzle has to be solved, in the words of SPEC.md and NOTES.md. None of this runs: it's what
// the solver is proved against. deductions.stet ends with what each deduction `finds` in a line.
import ./board { Board, LineId }
import ./deductions { Deduction }
import ./house_rules { HouseRules }
import ./solver { Step }

// Whether the editor allows this deduction, and it would settle a square of this line.
pub spec fn is_available(
  deduction: Deduction,
  line: LineId,
  board: Board,
  rules: HouseRules,
) -> Bool {
  rules.allows(deduction) and finds_any(deduction, line, board)
}

pub spec fn finds_any(deduction: Deduction, line: LineId, board: Board) -> Bool {
  board.has(line) and any at in 0..board.squares(line).size {
    deduction.finds(board.runs(line), board.squares(line), at)
  }
}

pub spec fn has_no_step(board: Board, rules: HouseRules) -> Bool {
  every deduction: Deduction {
    every line: LineId { not is_available(deduction, line, board, rules) }
  }
}

// A step is one deduction on one line, and settles all that it finds there.
pub spec fn is_allowed(step: Step, board: Board, rules: HouseRules) -> Bool {
  is_available(step.deduction, step.line, board, rules)
    and step.deduction.finds_just(board.runs(step.line), board.squares(step.line), step.positions)
}

pub spec fn is_easiest(step: Step, board: Board, rules: HouseRules) -> Bool {
  every deduction: Deduction {
    every line: LineId {
      if is_available(deduction, line, board, rules) {
        if deduction == step.deduction {
          not line.comes_before(step.line)
        } else {
          rules.is_easier(step.deduction, deduction)
        }
      }
    }
  }
}

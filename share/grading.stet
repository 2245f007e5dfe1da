// How hard a puzzle is. No grade is saved, so none can differ from what its picture and rules give.
import ./clues { Clues, is_answer }
import ./house_rules { HouseRules, Stars }
import ./picture { Picture }
import ./rulebook { Working, is_grade_for }
import ./solver { Attempt, Step, solve }

pub type Grade = solved(score: Int, stars: Stars) | stuck(open_count: Int)

pub fn grade(picture: Picture, rules: HouseRules) -> Grade {
  // No reader can meet a solved puzzle's clues with any picture but its author's.
  claim if result is :solved(_, _) {
    every answer: Picture {
      if is_answer(answer, Clues.of(picture)) { answer == picture }
    }
  }

  // It's the grade that the rulebook gives.
  claim any working: Working {
    working.is_by_the_book(Clues.of(picture), rules) and working.earns(result, rules)
  }

  Grade.of(solve(Clues.of(picture), rules), rules)
}

pub fn Grade.of(attempt: Attempt, rules: HouseRules) -> Grade {
  claim (result is :solved(_, _)) == every row in attempt.board.rows {
    every square in row { square is not :open }
  }

  claim is_grade_for(result, attempt.steps, attempt.board, rules)

  if not attempt.board.is_settled() { return :stuck(attempt.board.open_count()) }
  total = score(attempt.steps, rules)
  :solved(total, rules.stars(total))
}

pub fn score(steps: [Step], rules: HouseRules) -> Int {
  steps.sum(step => Int(rules.points(step.deduction)))
}

pub fn is_solvable(picture: Picture, rules: HouseRules) -> Bool {
  grade(picture, rules) is :solved(_, _)
}

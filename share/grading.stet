// How hard a puzzle is. Only a printed issue saves a grade, so no other can go out of date.
import ./any_order { no_order_gets_further }
import ./clues { Clues, is_answer }
import ./house_rules { HouseRules, Stars }
import ./picture { Picture }
import ./rulebook { Working, can_be_settled, is_grade_for }
import ./solver { Attempt, Step, solve }

pub type Grade = solved(score: Int, stars: Stars) | stuck(open_count: Int)

pub fn grade(picture: Picture, rules: HouseRules) -> Grade {
  // No reader can meet a solved puzzle's clues with any picture but its author's.
  claim if result is :solved(_, _) {
    every answer: Picture {
      if is_answer(answer, Clues.of(picture)) { answer == picture }
    }
  }

  // It's the grade that the rulebook gives.
  claim any working: Working {
    working.is_by_the_book(Clues.of(picture), rules) and working.earns(result, rules)
  }

  claim (result is :solved(_, _)) == can_be_settled(Clues.of(picture), rules)

  attempt = solve(Clues.of(picture), rules)
  proof no_order_gets_further(attempt.board, picture, rules)
  Grade.of(attempt, rules)
}

pub fn Grade.of(attempt: Attempt, rules: HouseRules) -> Grade {
  claim is_grade_for(result, attempt.steps, attempt.board, rules)

  if not attempt.board.is_settled() { return :stuck(attempt.board.open_count()) }
  total = score(attempt.steps, rules)
  :solved(total, rules.stars(total))
}

// What puzzles are sorted by. The stuck ones come last.
pub fn Grade.difficulty(self) -> Int {
  match self {
    :solved(score, _) => score
    :stuck(_) => Int.max_value()
  }
}

pub fn score(steps: [Step], rules: HouseRules) -> Int {
  steps.sum(step => Int(rules.points(step.deduction)))
}

pub fn is_solvable(picture: Picture, rules: HouseRules) -> Bool {
  // No puzzle passes that needs a guess or a forbidden deduction, and no other is turned away.
  claim result == can_be_settled(Clues.of(picture), rules)
  claim every answer: Picture {
    if result and is_answer(answer, Clues.of(picture)) { answer == picture }
  }

  grade(picture, rules) is :solved(_, _)
}

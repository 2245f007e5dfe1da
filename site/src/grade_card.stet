// A puzzle's score and what makes it up, or else where the solver got stuck.
import ../../share/board { Board }
import ../../share/deductions { Deduction }
import ../../share/grading { Grade }
import ../../share/house_rules { HouseRules }
import ../../share/solver { Attempt, Step }
import ./badges { Rating }

pub view GradeCard(attempt: Attempt, rules: HouseRules, children: view()) {
  <div class="card stack grade" role="group" aria-label="Grade">
    match Grade.of(attempt, rules) {
      :solved(score, stars) => {
        <p class="verdict">
          <span><strong>"{score}"</strong> " points "</span>
          <Rating stars={stars}/>
        </p>
        <ul class="breakdown">
          for deduction in Deduction.all {
            <Subtotal deduction={deduction} steps={attempt.steps} rules={rules}/>
          }
        </ul>
      }
      :stuck(open_count) => {
        <p class="verdict">
          <strong class="stuck">"Stuck "</strong>
          <span>"after {attempt.steps.size.with_noun("step", "steps")}"</span>
        </p>
        <p class="where">
          "No allowed deduction settles {open_count.with_noun("square", "squares")}, in {open_lines(attempt.board)}."
        </p>
        for deduction in Deduction.all if not rules.allows(deduction) {
          <p class="muted">"The house rules don't allow “{deduction.title}”."</p>
        }
      }
    }
    children()
  </div>
}

view Subtotal(deduction: Deduction, steps: [Step], rules: HouseRules) {
  live taken = steps.filter(step => step.deduction == deduction)

  <li>
    <span>"{deduction.title} "</span>
    <span class="muted">
      if rules.allows(deduction) {
        "{@taken.size.with_noun("step", "steps")} × {rules.points(deduction)} "
      } else {
        "not allowed "
      }
    </span>
    <b>"{grading.score(@taken, rules)}"</b>
  </li>
}

// Returns words such as "rows 1–3, 7 and column 2".
fn open_lines(board: Board) -> Text {
  var rows = List<Int>(), columns = List<Int>()
  for id in board.line_ids().filter(it => board.line(it).has(:open)) {
    match id {
      :row(y) => rows.push(y + 1)
      :column(x) => columns.push(x + 1)
    }
  }

  "{numbered("row", rows)} and {numbered("column", columns)}"
}

fn numbered(noun: Str, numbers: [Int]) -> Text {
  var text = if numbers.size == 1 { "{noun} " } else { "{noun}s " }
  for index, number in numbers {
    if not numbers.has(number - 1) {
      text += if index == 0 { "{number}" } else { ", {number}" }
    } else if not numbers.has(number + 1) {
      text += "–{number}"
    }
  }

  text
}

expect numbered("row", [4]) == "row 4"
expect numbered("row", [1, 2, 3, 5, 7, 8]) == "rows 1–3, 5, 7–8"

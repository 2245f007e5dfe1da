// Helps a contributor whose puzzle is stuck, by trying a change to each square in turn.
import icons { Icon }
import ../../share/board { Board }
import ../../share/grading { Grade, grade }
import ../../share/house_rules { HouseRules }
import ../../share/picture { Picture }
import ./badges { GradeLine, Thumbnail }

const max_fixes = 4

data Fix { key label: Text, picture: Picture, grade: Grade }

// Give this a `key`, so that it starts over when the picture or the rules change.
pub view Fixes(picture: Picture, board: Board, rules: HouseRules, on.draw: Picture) {
  var has_asked = false
  var found = List<Fix>()

  action search() {
    skip if running

    @has_asked = true
    for (x, y) in likeliest_first(board) {
      if fix_at(picture, x, y, rules) is some(fix) { @found.push(fix) }
      if @found.size == max_fixes { return }
      await sleep(1ms)  // Each try is a whole solution, so let the page answer in between.
    }
  }

  <div class="stack fixes" tabindex="-1">
    if not @has_asked {
      <button type="button" on.click={search()}>
        <Icon name={icons.lightbulb}/>"Look for a one-square fix"
      </button>
    }
    for fix in @found {
      <button
        type="button"
        class="plain fix"
        aria-label={fix.label}
        on.click={on.draw(fix.picture)}
      >
        <span class="mount"><Thumbnail picture={fix.picture}/></span>
        <span class="words"><b>"{fix.label} "</b><GradeLine grade={fix.grade}/></span>
      </button>
    }
    if search.running {
      <p class="muted" role="status">"Trying each square…"</p>
    } else if @has_asked and @found.is_empty() {
      <p role="status">"No single square is enough. Longer runs give the solver more to go on."</p>
    }
  </div>
}

// Returns the x and y of every square, beginning with those that are open.
fn likeliest_first(board: Board) -> List<(Int, Int)> {
  squares = List.filled_by(
    board.width() * board.height(),
    at => (Int(at % board.width()), Int(at / board.width())),
  )
  squares.sorted_by(((x, y)) => board.rows[y][x] is not :open)
}

fn fix_at(picture: Picture, x: Int, y: Int, rules: HouseRules) -> Fix? {
  was_filled = picture.is_filled(x, y)
  changed = picture.with_square(x, y, not was_filled)
  new_grade = grade(changed, rules)
  if changed.is_blank() or new_grade is :stuck(_) { return none }
  verb = if was_filled { "Clear" } else { "Fill" }
  Fix { label: "{verb} row {y + 1}, column {x + 1}", picture: changed, grade: new_grade }
}

// What an issue shows for each of its puzzles, on its screen and on both sets of pages. Until it
// goes to press, that follows the authors' names and the house rules. From then on it's as printed.
import ../share/grading { Grade }
import ../share/house_rules { HouseRules }
import ./account { name_of }
import ./issue { Issue }
import ./puzzle { Design }
import ./state { State }

// Only this file can make one, so its credit and its grade are always the issue's.
pub type Slot {
  pub readonly number: Int,
  pub readonly puzzle_id: Str,
  pub readonly design: read Design,
  pub readonly credit: Text,
  source: GradeSource,
}

// Readers compare an issue's stars, so it grades all of its puzzles by the same rules.
type GradeSource = printed(Grade) | current(HouseRules)

pub fn of(db: State, saved: Issue) -> List<Slot> {
  from saved

  claim result.size == saved.features.size
  claim every at, feature in saved.features {
    slot = result[at]
    (slot.number, slot.puzzle_id, slot.design) == (at + 1, feature.puzzle_id, feature.design)
      and is_credit(db, saved, at, slot.credit)
      and slot.grade() == grade_at(db, saved, at)
  }

  List.filled_by(saved.features.size, at => {
    feature = saved.features[at]
    (credit, source) = match saved.imprints {
      some(imprints) => (copy imprints[at].credit, GradeSource.printed(imprints[at].grade))
      none => (current_author(db, feature.puzzle_id), GradeSource.current(db.house_rules))
    }

    Slot { number: at + 1, puzzle_id: feature.puzzle_id, design: feature.design, credit, source }
  })
}

// This isn't a field, since it may have to solve the puzzle, and the answer pages don't need it.
pub fn Slot.grade(self) -> Grade {
  match @source {
    :printed(grade) => grade
    :current(rules) => grading.grade(@design.picture, rules)
  }
}

fn current_author(db: State, puzzle_id: Str) -> Text {
  stored = db.puzzles.get(puzzle_id) else panic("an accepted puzzle is never deleted")
  name_of(db, stored.owner)
}

// ## What the proofs go by
// `at` is a puzzle's position in the issue.

pub spec fn is_credit(db: State, saved: Issue, at: Int, name: Text) -> Bool {
  require 0 <= at < saved.features.size

  if saved.imprints is some(imprints) { return name == imprints[at].credit }
  db.puzzles.row(saved.features[at].puzzle_id) is some(stored)
    and name == (db.names.row(stored.owner) else "")
}

pub spec fn grade_at(db: State, saved: Issue, at: Int) -> Grade {
  require 0 <= at < saved.features.size

  if saved.imprints is some(imprints) { return imprints[at].grade }
  grading.grade(saved.features[at].design.picture, db.house_rules)
}

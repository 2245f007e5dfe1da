// An issue of the magazine as it's saved, and what can happen to it.
import calls
import ../share/grading { Grade }
import ../share/house_rules { HouseRules }
import ../share/shape { shape_of }
import ./puzzle { Design }

const max_features = 100

pub type IssueNumber = Int where 1 <= it <= 9_999, "Choose a number from 1 to 9,999."

// A puzzle in an issue. An accepted puzzle never changes, so this copy of it can't go out of date.
pub data Feature { puzzle_id: Text, design: Design, author: Text, shape: Text }
  where shape == shape_of(design.picture)

pub fn Feature.new(puzzle_id: Text, design: Design, author: Text) -> Feature {
  Feature { puzzle_id, design, author, shape: shape_of(design.picture) }
}

pub data Issue {
  number: IssueNumber,
  features: List<Feature> = [],  // A puzzle's number is its position here, counting from 1.

  // These are set as it goes to press. Saving the house rules instead wouldn't keep its pages the
  // same, since a later release may score differently by them.
  printed_grades: List<Grade>? = none,
}
  where features.size <= max_features
    and (printed_grades is none or printed_grades?.size == features.size)

pub fn Issue.is_printed(self) -> Bool { @printed_grades is not none }

// All that an editor's decision about an issue depends on.
pub data Makeup { number: IssueNumber, puzzle_ids: List<Text>, rules: HouseRules }

pub fn Issue.makeup(self, rules: HouseRules) -> Makeup {
  Makeup { number: @number, puzzle_ids: @features.map(feature => feature.puzzle_id), rules }
}

// Readers compare an issue's stars, so it grades all of its puzzles by the same rules.
pub fn Issue.grades(self, current: HouseRules) -> List<Grade> {
  @printed_grades else @features.map(feature => grading.grade(feature.design.picture, current))
}

pub fn Issue.add(edit self, feature: Feature) {
  if @features.size >= max_features {
    fail calls.invalid("An issue can have at most {max_features} puzzles.")
  }

  @features.push(feature)
}

pub fn Issue.take_out(edit self, puzzle_id: Str) { _ = @features.remove(@position_of(puzzle_id)) }

// `place` is the number that the puzzle is to have.
pub fn Issue.move(edit self, puzzle_id: Str, place: Int) {
  from = @position_of(puzzle_id)
  if not 1 <= place <= @features.size { fail calls.invalid("This issue has no no. {place}.") }
  moved = @features.remove(from)
  @features.insert(place - 1, moved)
}

pub fn Issue.put_easiest_first(edit self, rules: HouseRules) {
  grades = @grades(rules)
  positions = List.filled_by(grades.size, at => at).sorted_by(at => grades[at].difficulty())
  @features = positions.map(at => @features[at])
}

pub fn Issue.go_to_press(edit self, rules: HouseRules) {
  if @features.is_empty() { fail calls.invalid("An empty issue can't go to press.") }
  grades = @grades(rules)
  if grades.find_where(grade => grade is :stuck(_)) is some(at) {
    fail calls.invalid("No. {at + 1} gets stuck under the house rules, so this can't go to press.")
  }

  @printed_grades = grades
}

fn Issue.position_of(self, puzzle_id: Str) -> Size {
  @features.find_where(feature => feature.puzzle_id == puzzle_id)
    else fail calls.invalid("That puzzle isn't in this issue any more.")
}

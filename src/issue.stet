// An issue of the magazine as it's saved, and what can happen to it.
import calls
import ../share/grading { Grade }
import ../share/house_rules { HouseRules }
import ../share/shape { shape_of }
import ./puzzle { Design }

const max_features = 100

pub type IssueNumber = Int where 1 <= it <= 9_999, "Choose a number from 1 to 9,999."

// A puzzle in an issue. An accepted puzzle never changes, so this copy of it can't go out of date.
// Its shape is saved so that finding a picture in an issue needn't work out a hundred of them.
pub data Feature {
  puzzle_id: Text,
  design: Design,
  author: Text,  // This may be an old name until it goes to press, so show `issues.credits`.
  shape: Text,
}

pub fn Feature.new(puzzle_id: Text, design: Design, author: Text) -> Feature {
  Feature { puzzle_id, design, author, shape: shape_of(design.picture) }
}

pub fn Feature.differs_only_in_credit(self, other: Feature) -> Bool {
  @puzzle_id == other.puzzle_id and @design == other.design and @shape == other.shape
}

pub data Issue {
  number: IssueNumber,
  features: List<Feature> = [],  // A puzzle's number is its position here, counting from 1.

  // These are set as it goes to press. Saving the house rules instead wouldn't keep its pages the
  // same, since a later release may score differently by them.
  printed_grades: List<Grade>? = none,
}
  where features.size <= max_features
    and (printed_grades is none or printed_grades?.size == features.size)

pub fn Issue.is_printed(self) -> Bool { @printed_grades is not none }

// What an editor's decision about an issue depends on. Going to press depends on its credits too.
pub data Makeup { number: IssueNumber, puzzle_ids: List<Text>, rules: HouseRules }

pub fn Issue.makeup(self, rules: HouseRules) -> Makeup {
  Makeup { number: @number, puzzle_ids: @features.map(feature => feature.puzzle_id), rules }
}

// Readers compare an issue's stars, so it grades all of its puzzles by the same rules.
pub fn Issue.grades(self, current: HouseRules) -> List<Grade> {
  claim result.size == @features.size
  claim if @printed_grades is some(printed) {
    result == printed
  } else {
    every at, feature in @features { result[at] == grading.grade(feature.design.picture, current) }
  }

  @printed_grades else @features.map(feature => grading.grade(feature.design.picture, current))
}

pub fn Issue.add(edit self, feature: Feature) {
  require not @is_printed()

  claim succeeds == (old @features.size < 100)
  claim if succeeds {
    @features == old @features + [feature] and @is_like(old self)
  }

  if @features.size >= max_features {
    fail calls.invalid("An issue can have at most {max_features} puzzles.")
  }

  @features.push(feature)
}

pub fn Issue.take_out(edit self, puzzle_id: Str) {
  require not @is_printed()

  claim succeeds == any feature in old @features { feature.puzzle_id == puzzle_id }
  claim if succeeds {
    @is_like(old self) and any at, feature in old @features {
      feature.puzzle_id == puzzle_id and @features == without(old @features, at)
    }
  }

  _ = @features.remove(@position_of(puzzle_id))
}

// `place` is the number that the puzzle is to have.
pub fn Issue.move(edit self, puzzle_id: Str, place: Int) {
  require not @is_printed()

  claim succeeds
    == (1 <= place <= old @features.size
      and any feature in old @features { feature.puzzle_id == puzzle_id })

  // It lands at that number, and the others keep their order.
  claim if succeeds {
    @is_like(old self)
      and @features.size == old @features.size
      and any at, feature in old @features {
        feature.puzzle_id == puzzle_id
          and @features[place - 1] == feature
          and without(@features, place - 1) == without(old @features, at)
      }
  }

  from = @position_of(puzzle_id)
  if not 1 <= place <= @features.size { fail calls.invalid("This issue has no no. {place}.") }
  moved = @features.remove(from)
  @features.insert(place - 1, moved)
}

pub fn Issue.put_easiest_first(edit self, rules: HouseRules) {
  require not @is_printed()

  claim is_permutation(@features, old @features) and @is_like(old self)
  claim every at in 1..@features.size {
    grading.grade(@features[at - 1].design.picture, rules).difficulty()
      <= grading.grade(@features[at].design.picture, rules).difficulty()
  }

  ranked = @features.map(it => (grading.grade(it.design.picture, rules).difficulty(), it))
  spec unsorted = ranked
  sorted = ranked.sorted_by(it => it.0)
  proof permutation_map(sorted, unsorted, it => it.1)
  prove unsorted.map(it => it.1) == @features
  @features = sorted.map(it => it.1)
}

// `credits` has the name to print for each puzzle.
pub fn Issue.go_to_press(edit self, rules: HouseRules, credits: [Text]) {
  require not @is_printed() and credits.size == @features.size

  claim succeeds == old @is_fit_to_print(rules)
  claim if succeeds {
    @is_printing_of(old self, rules) and @features.map(it => it.author) == credits
  }

  if @features.is_empty() { fail calls.invalid("An empty issue can't go to press.") }
  grades = @grades(rules)
  if grades.find_where(grade => grade is :stuck(_)) is some(at) {
    fail calls.invalid("No. {at + 1} gets stuck under the house rules, so this can't go to press.")
  }

  @features = List.filled_by(credits.size, at => Feature { ..@features[at], author: credits[at] })
  @printed_grades = grades
}

fn Issue.position_of(self, puzzle_id: Str) -> Size {
  @features.find_where(feature => feature.puzzle_id == puzzle_id)
    else fail calls.invalid("That puzzle isn't in this issue any more.")
}

// ## What the proofs go by

spec fn without(features: [Feature], at: Int) -> [Feature] {
  require 0 <= at < features.size

  features[..at] + features[at + 1..]
}

spec fn Issue.is_like(self, earlier: Issue) -> Bool {
  @number == earlier.number and @printed_grades == earlier.printed_grades
}

pub spec fn Issue.is_fit_to_print(self, rules: HouseRules) -> Bool {
  @features.size > 0 and every feature in @features {
    grading.grade(feature.design.picture, rules) is :solved(_, _)
  }
}

pub spec fn Issue.is_printing_of(self, earlier: Issue, rules: HouseRules) -> Bool {
  grades = @printed_grades else return false
  (@number, @features.size) == (earlier.number, earlier.features.size)
    and every at, feature in @features {
      feature == Feature { ..earlier.features[at], author: feature.author }
        and grades[at] == grading.grade(feature.design.picture, rules)
    }
}

pub spec fn Issue.has_shape(self, shape: Text) -> Bool {
  any feature in @features { feature.shape == shape }
}

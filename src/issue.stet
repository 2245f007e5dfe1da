// An issue of the magazine as it's saved, and what can happen to it.
import calls
import server/store
import ../share/grading { Grade }
import ../share/house_rules { HouseRules }
import ../share/shape { shape_of }
import ./puzzle { Design }

const max_features = 100

pub type IssueNumber = Int where 1 <= it <= 9_999, "Choose a number from 1 to 9,999."

// A puzzle in an issue. An accepted puzzle never changes, so this copy of it can't go out of date.
// Its shape is saved so that finding a picture in an issue needn't work out a hundred of them.
pub data Feature { puzzle_id: Text, design: Design, shape: Text }

pub fn Feature.new(puzzle_id: Text, design: Design) -> Feature {
  Feature { puzzle_id, design, shape: shape_of(design.picture) }
}

// What a puzzle was printed with. Saving the house rules instead of the grade wouldn't keep the
// pages the same, since a later release may score differently by them.
pub data Imprint { credit: Text, grade: Grade }

// To show an issue's puzzles, get them from lineup.stet.
pub data Issue {
  number: IssueNumber,
  features: List<Feature> = [],     // A puzzle's number is its position here, counting from 1.
  imprints: List<Imprint>? = none,  // Each feature gets one as the issue goes to press.
} where features.size <= max_features and (imprints is none or imprints?.size == features.size)

pub fn Issue.is_printed(self) -> Bool { @imprints is not none }

// What an editor's decision about an issue depends on. Going to press depends on its credits too.
pub data Makeup { number: IssueNumber, puzzle_ids: List<Text>, rules: HouseRules }

pub fn Issue.makeup(self, rules: HouseRules) -> Makeup {
  Makeup { number: @number, puzzle_ids: @features.map(feature => feature.puzzle_id), rules }
}

pub fn Issue.add(edit self, feature: Feature) {
  require not @is_printed()

  claim succeeds == (old @features.size < 100)
  claim if succeeds {
    @features == old @features + [feature] and @is_like(old self)
  }

  if @features.size >= max_features {
    fail calls.invalid("An issue can have at most {max_features} puzzles.")
  }

  @features.push(feature)
}

pub fn Issue.take_out(edit self, puzzle_id: Str) {
  require not @is_printed()

  claim succeeds == any feature in old @features { feature.puzzle_id == puzzle_id }
  claim if succeeds {
    @is_like(old self) and any at, feature in old @features {
      feature.puzzle_id == puzzle_id and @features == without(old @features, at)
    }
  }

  _ = @features.remove(@position_of(puzzle_id))
}

// `place` is the number that the puzzle is to have.
pub fn Issue.move(edit self, puzzle_id: Str, place: Int) {
  require not @is_printed()

  claim succeeds
    == (1 <= place <= old @features.size
      and any feature in old @features { feature.puzzle_id == puzzle_id })

  // It lands at that number, and the others keep their order.
  claim if succeeds {
    @is_like(old self)
      and @features.size == old @features.size
      and any at, feature in old @features {
        feature.puzzle_id == puzzle_id
          and @features[place - 1] == feature
          and without(@features, place - 1) == without(old @features, at)
      }
  }

  from = @position_of(puzzle_id)
  if not 1 <= place <= @features.size { fail calls.invalid("This issue has no no. {place}.") }
  moved = @features.remove(from)
  @features.insert(place - 1, moved)
}

pub fn Issue.put_easiest_first(edit self, rules: HouseRules) {
  require not @is_printed()

  claim is_permutation(@features, old @features) and @is_like(old self)
  claim every at in 1..@features.size {
    grading.grade(@features[at - 1].design.picture, rules).difficulty()
      <= grading.grade(@features[at].design.picture, rules).difficulty()
  }

  ranked = @features.map(it => (grading.grade(it.design.picture, rules).difficulty(), it))
  spec unsorted = ranked
  sorted = ranked.sorted_by(it => it.0)
  proof permutation_map(sorted, unsorted, it => it.1)
  prove unsorted.map(it => it.1) == @features
  @features = sorted.map(it => it.1)
}

// `credits` has the name to print for each puzzle.
pub fn Issue.go_to_press(edit self, rules: HouseRules, credits: [Text]) {
  require not @is_printed() and credits.size == @features.size

  claim succeeds == old @is_fit_to_print(rules)
  claim if succeeds {
    @is_printing_of(old self, rules) and @has_printed_credits(credits)
  }

  if @features.is_empty() { fail calls.invalid("An empty issue can't go to press.") }
  grades = @features.map(feature => grading.grade(feature.design.picture, rules))
  if grades.find_where(grade => grade is :stuck(_)) is some(at) {
    fail calls.invalid("No. {at + 1} gets stuck under the house rules, so this can't go to press.")
  }

  @imprints = List.filled_by(credits.size, at => Imprint { credit: credits[at], grade: grades[at] })
}

fn Issue.position_of(self, puzzle_id: Str) -> Size {
  @features.find_where(feature => feature.puzzle_id == puzzle_id)
    else fail calls.invalid("That puzzle isn't in this issue any more.")
}

// ## As earlier releases saved it

// A feature had a name from the start, which only counted once the issue had gone to press.
data FeatureV1 { puzzle_id: Text, design: Design, author: Text, shape: Text }

data IssueV1 {
  number: IssueNumber,
  features: List<FeatureV1> = [],
  printed_grades: List<Grade>? = none,
}
  where features.size <= max_features
    and (printed_grades is none or printed_grades?.size == features.size)

pub IssueV1 is store.Row

pub Issue is store.Row {
  version = 2

  fn upgrade(take earlier: IssueV1) -> Issue {
    claim result.number == earlier.number
      and result.is_printed() == (earlier.printed_grades is not none)
    claim result.features.map(it => (it.puzzle_id, it.design, it.shape))
      == earlier.features.map(it => (it.puzzle_id, it.design, it.shape))
    claim if result.imprints is some(imprints) {
      imprints.map(it => it.credit) == earlier.features.map(it => it.author)
        and earlier.printed_grades == imprints.map(it => it.grade)
    }

    features = earlier.features.map(it => Feature {
      puzzle_id: it.puzzle_id,
      design: it.design,
      shape: it.shape,
    })

    grades = earlier.printed_grades else return Issue { number: earlier.number, features }
    imprints = List.filled_by(grades.size, at => Imprint {
      credit: earlier.features[at].author,
      grade: grades[at],
    })

    Issue { number: earlier.number, features, imprints }
  }
}

// ## What the proofs go by

spec fn without(features: [Feature], at: Int) -> [Feature] {
  require 0 <= at < features.size

  features[..at] + features[at + 1..]
}

spec fn Issue.is_like(self, earlier: Issue) -> Bool {
  @number == earlier.number and @imprints == earlier.imprints
}

pub spec fn Issue.is_fit_to_print(self, rules: HouseRules) -> Bool {
  @features.size > 0 and every feature in @features {
    grading.grade(feature.design.picture, rules) is :solved(_, _)
  }
}

pub spec fn Issue.is_printing_of(self, earlier: Issue, rules: HouseRules) -> Bool {
  imprints = @imprints else return false
  (@number, @features) == (earlier.number, earlier.features) and every at, feature in @features {
    imprints[at].grade == grading.grade(feature.design.picture, rules)
  }
}

pub spec fn Issue.has_printed_credits(self, credits: [Text]) -> Bool {
  @imprints is some(imprints) and imprints.map(it => it.credit) == credits
}

pub spec fn Issue.has_shape(self, shape: Text) -> Bool {
  any feature in @features { feature.shape == shape }
}

// How editors make up the magazine's issues. A call names an issue by its id, since its number can
// pass to another.
import calls { Edit, Seen }
import codec
import fields
import server/backend { After, Staff, User }
import ../share/grading { Grade }
import ../share/shape { shape_of }
import ./access { saved_puzzle }
import ./account { name_of }
import ./issue { Feature, Issue, IssueNumber, Makeup }
import ./placings
import ./puzzle { Design }
import ./roles { Role }
import ./state { State }

pub data Listing { key id: Text, number: Int, puzzle_count: Int, is_printed: Bool }
pub Listing is fields.Fields

// The highest number comes first.
export query list(_: Staff, db: State) -> List<Listing> {
  db.issues.all_by(it => it.number).reversed().map(row => {
    row.read(saved => Listing {
      id: row.key(),
      number: saved.number,
      puzzle_count: saved.features.size,
      is_printed: saved.is_printed(),
    })
  })
}

// One of an issue's puzzles, with its grade there.
pub data Item { key id: Text, design: Design, author: Text, grade: Grade }

pub data Contents { makeup: Makeup, items: List<Item>, is_printed: Bool }

export query one(_: Staff, db: State, id: Text) -> Contents {
  claim if succeeds {
    db.issues.row(id) is some(stored)
      and result.items.size == stored.features.size
      and every at, feature in stored.features {
        result.items[at].id == feature.puzzle_id
          and is_credit(db, stored, feature, result.items[at].author)
      }
  }

  saved = saved_issue(db, id)
  (grades, authors) = (saved.grades(db.house_rules), credits(db, saved))
  items = List.filled_by(saved.features.size, at => {
    feature = saved.features[at]
    Item { id: feature.puzzle_id, design: feature.design, author: authors[at], grade: grades[at] }
  })

  Contents { makeup: saved.makeup(db.house_rules), items, is_printed: saved.is_printed() }
}

// The name that goes with each of an issue's puzzles. A printed issue always reads the same, so it
// keeps those that it went to press with.
pub fn credits(db: State, saved: Issue) -> List<Text> {
  claim result.size == saved.features.size
  claim every at, feature in saved.features { is_credit(db, saved, feature, result[at]) }

  if saved.is_printed() { return saved.features.map(feature => feature.author) }
  saved.features.map(feature => {
    stored = db.puzzles.get(feature.puzzle_id) else panic("an accepted puzzle is never deleted")
    name_of(db, stored.owner)
  })
}

// The id is random, since one from the store's counter would tell how much others have saved.
export mutation start(_: Staff, number: IssueNumber) -> After<NewIssue, Text> {
  After(NewIssue { id: codec.hex(Random.bytes(12)), number })
}

data NewIssue { id: Text, number: IssueNumber }

NewIssue is backend.Change {
  fn save(self, _: Staff, edit db: State, edit _tx: backend.Tx) -> Text {
    check_is_free(db, @number)
    db.issues.insert(@id, Issue { number: @number })
    @id
  }
}

export mutation renumber(
  _: Staff,
  edit db: State,
  id: Text,
  change: Edit<IssueNumber>,
) -> IssueNumber {
  saved = open_issue(db, id)
  number = change.over(saved.number)
  if number != saved.number { check_is_free(db, number) }
  db.issues.put(id, Issue { ..saved, number })
  number
}

fn check_is_free(db: State, number: IssueNumber) {
  if db.issues.count_by(it => it.number, number) > 0 {
    fail calls.invalid("There's already an issue {number}.")
  }
}

// allow(mass-assignment): The rules in `shown` are only compared.
export mutation delete(_: Staff, edit db: State, id: Text, shown: Seen<Makeup>) {
  claim succeeds == is_open_as_shown(old db, id, shown.value)

  _ = issue_as_shown(db, id, shown)
  db.issues.remove(id)
}

export mutation add(editor: Staff, edit db: State, id: Text, puzzle_id: Text) {
  claim if User.of_staff(editor).role > Role.contributor.rank() {
    succeeds == can_be_added(old db, id, puzzle_id)
  }

  claim if succeeds {
    ((old db).issues.row(id), db.issues.row(id)) is (some(was), some(now))
      and now.features.map(it => it.puzzle_id) == was.features.map(it => it.puzzle_id) + [puzzle_id]
  }

  var saved = open_issue(db, id)
  found = access.to_read(db, User.of_staff(editor), puzzle_id)
  if found.puzzle.status is not :accepted {
    fail calls.invalid("Only an accepted puzzle can go in an issue.")
  }

  if placings.of_picture(db, found.puzzle.design.picture)?.place is some(place) {
    fail calls.invalid("That picture is already in issue {place.issue}, no. {place.number}.")
  }

  saved.add(Feature(puzzle_id, found.puzzle.design, name_of(db, found.author_id)))
  db.issues.put(id, saved)
}

export mutation take_out(_: Staff, edit db: State, id: Text, puzzle_id: Text) {
  var saved = open_issue(db, id)
  saved.take_out(puzzle_id)
  db.issues.put(id, saved)
}

// allow(mass-assignment): The rules in `shown` are only compared.
export mutation move(
  _: Staff,
  edit db: State,
  id: Text,
  shown: Seen<Makeup>,
  puzzle_id: Text,
  place: Int,
) {
  claim if succeeds { is_open_as_shown(old db, id, shown.value) }

  var saved = issue_as_shown(db, id, shown)
  saved.move(puzzle_id, place)
  db.issues.put(id, saved)
}

// allow(mass-assignment): The rules in `shown` are only compared.
export mutation put_easiest_first(_: Staff, edit db: State, id: Text, shown: Seen<Makeup>) {
  claim succeeds == is_open_as_shown(old db, id, shown.value)

  var saved = issue_as_shown(db, id, shown)
  saved.put_easiest_first(db.house_rules)
  db.issues.put(id, saved)
}

// allow(mass-assignment): The rules in `shown` are only compared.
export mutation go_to_press(
  _: Staff,
  edit db: State,
  id: Text,
  shown: Seen<Makeup>,
  shown_credits: Seen<List<Text>>,
) {
  // No name is printed but those that the editor was shown, each with its own puzzle.
  claim if succeeds {
    db.issues.row(id) is some(printed)
      and printed.features.map(it => it.puzzle_id) == shown.value.puzzle_ids
      and printed.features.map(it => it.author) == shown_credits.value
  }

  claim succeeds
    == (is_open_as_shown(old db, id, shown.value)
      and (old db).issues.row(id) is some(was)
      and are_credits(old db, was, shown_credits.value)
      and was.is_fit_to_print((old db).house_rules))
  claim if succeeds {
    ((old db).issues.row(id), db.issues.row(id)) is (some(was), some(printed))
      and printed.is_printing_of(was, (old db).house_rules)
      and every at, feature in was.features {
        is_credit(old db, was, feature, printed.features[at].author)
      }
  }

  var saved = issue_as_shown(db, id, shown)
  names = credits(db, saved)
  message =
    "This issue has changed: an author has a new name. Look at it again, and then try again."
  shown_credits.check_unchanged(names, message: message)
  saved.go_to_press(db.house_rules, names)
  db.issues.put(id, saved)
}

// A change to the whole issue could otherwise undo another editor's, which this one hadn't seen.
fn issue_as_shown(db: State, id: Str, shown: Seen<Makeup>) -> Issue {
  claim succeeds == is_open_as_shown(db, id, shown.value)
  claim if succeeds {
    db.issues.row(id) is some(stored) and identical(stored, result)
  }

  saved = open_issue(db, id)
  message = "This issue or the house rules have changed. Look at it again, and then try again."
  shown.check_unchanged(saved.makeup(db.house_rules), message: message)
  saved
}

fn open_issue(db: State, id: Str) -> Issue {
  claim succeeds == (db.issues.row(id) is some(stored) and stored.printed_grades is none)
  claim if succeeds {
    db.issues.row(id) is some(stored) and identical(stored, result)
  }

  saved = saved_issue(db, id)
  if saved.is_printed() {
    fail calls.invalid("Issue {saved.number} has gone to press, so it can't be changed.")
  }

  saved
}

pub fn saved_issue(db: State, id: Str) -> Issue {
  claim succeeds == (db.issues.row(id) is not none)
  claim if succeeds {
    db.issues.row(id) is some(stored) and identical(stored, result)
  }

  db.issues.get(id) else fail calls.not_found("That issue isn't here. It may have been deleted.")
}

// ## What the proofs go by

// An issue credits a puzzle to its author's current name until it goes to press, and then to the
// name that it saved.
pub spec fn is_credit(db: State, saved: Issue, feature: Feature, name: Text) -> Bool {
  if saved.printed_grades is not none { return name == feature.author }
  db.puzzles.row(feature.puzzle_id) is some(stored) and name == (db.names.row(stored.owner) else "")
}

spec fn are_credits(db: State, saved: Issue, names: [Text]) -> Bool {
  names.size == saved.features.size
    and every at, feature in saved.features { is_credit(db, saved, feature, names[at]) }
}

spec fn is_open_as_shown(db: State, id: Str, shown: Makeup) -> Bool {
  saved = db.issues.row(id) else return false
  saved.printed_grades is none
    and saved.number == shown.number
    and saved.features.map(feature => feature.puzzle_id) == shown.puzzle_ids
    and db.house_rules == shown.rules
}

spec fn can_be_added(db: State, id: Str, puzzle_id: Str) -> Bool {
  (some(saved), some(chosen)) = (db.issues.row(id), saved_puzzle(db, puzzle_id)) else return false
  saved.printed_grades is none
    and saved.features.size < 100
    and chosen.status is :accepted
    and not db.has_shape(shape_of(chosen.design.picture))
}

// How editors make up the magazine's issues. A call names an issue by its id, since its number can
// pass to another.
import calls { Edit, Seen }
import codec
import fields
import server/backend { After, Staff, User }
import ../share/grading { Grade }
import ../share/shape { shape_of }
import ./access { saved_puzzle }
import ./issue { Feature, Issue, IssueNumber, Makeup }
import ./lineup { grade_at, is_credit }
import ./placings
import ./puzzle { Design }
import ./roles { Role }
import ./state { State }

pub data Listing { key id: Text, number: Int, puzzle_count: Int, is_printed: Bool }
pub Listing is fields.Fields

// The highest number comes first.
export query list(_: Staff, db: State) -> List<Listing> {
  db.issues.all_by(it => it.number).reversed().map(row => {
    row.read(saved => Listing {
      id: row.key(),
      number: saved.number,
      puzzle_count: saved.features.size,
      is_printed: saved.is_printed(),
    })
  })
}

// One of an issue's puzzles, with its grade there.
pub data Item { key id: Text, design: Design, author: Text, grade: Grade }

pub data Contents { makeup: Makeup, items: List<Item>, is_printed: Bool }

export query one(_: Staff, db: State, id: Text) -> Contents {
  claim if succeeds {
    db.issues.row(id) is some(stored)
      and result.items.size == stored.features.size
      and every at, feature in stored.features {
        result.items[at].id == feature.puzzle_id
          and is_credit(db, stored, at, result.items[at].author)
          and result.items[at].grade == grade_at(db, stored, at)
      }
  }

  saved = saved_issue(db, id)
  items = lineup.of(db, saved).map(slot => {
    Item { id: slot.puzzle_id, design: slot.design, author: slot.credit, grade: slot.grade() }
  })

  Contents { makeup: saved.makeup(db.house_rules), items, is_printed: saved.is_printed() }
}

// The id is random, since one from the store's counter would tell how much others have saved.
export mutation start(_: Staff, number: IssueNumber) -> After<NewIssue, Text> {
  After(NewIssue { id: codec.hex(Random.bytes(12)), number })
}

data NewIssue { id: Text, number: IssueNumber }

NewIssue is backend.Change {
  fn save(self, _: Staff, edit db: State, edit _tx: backend.Tx) -> Text {
    check_is_free(db, @number)
    db.issues.insert(@id, Issue { number: @number })
    @id
  }
}

export mutation renumber(
  _: Staff,
  edit db: State,
  id: Text,
  change: Edit<IssueNumber>,
) -> IssueNumber {
  saved = open_issue(db, id)
  number = change.over(saved.number)
  if number != saved.number { check_is_free(db, number) }
  db.issues.put(id, Issue { ..saved, number })
  number
}

fn check_is_free(db: State, number: IssueNumber) {
  if db.issues.count_by(it => it.number, number) > 0 {
    fail calls.invalid("There's already an issue {number}.")
  }
}

// allow(mass-assignment): The rules in `shown` are only compared.
export mutation delete(_: Staff, edit db: State, id: Text, shown: Seen<Makeup>) {
  claim succeeds == is_open_as_shown(old db, id, shown.value)

  _ = issue_as_shown(db, id, shown)
  db.issues.remove(id)
}

export mutation add(editor: Staff, edit db: State, id: Text, puzzle_id: Text) {
  claim if User.of_staff(editor).role > Role.contributor.rank() {
    succeeds == can_be_added(old db, id, puzzle_id)
  }

  claim if succeeds {
    ((old db).issues.row(id), db.issues.row(id)) is (some(was), some(now))
      and now.features.map(it => it.puzzle_id) == was.features.map(it => it.puzzle_id) + [puzzle_id]
  }

  var saved = open_issue(db, id)
  found = access.to_read(db, User.of_staff(editor), puzzle_id)
  if found.puzzle.status is not :accepted {
    fail calls.invalid("Only an accepted puzzle can go in an issue.")
  }

  if placings.of_picture(db, found.puzzle.design.picture)?.place is some(place) {
    fail calls.invalid("That picture is already in issue {place.issue}, no. {place.number}.")
  }

  saved.add(Feature(puzzle_id, found.puzzle.design))
  db.issues.put(id, saved)
}

export mutation take_out(_: Staff, edit db: State, id: Text, puzzle_id: Text) {
  var saved = open_issue(db, id)
  saved.take_out(puzzle_id)
  db.issues.put(id, saved)
}

// allow(mass-assignment): The rules in `shown` are only compared.
export mutation move(
  _: Staff,
  edit db: State,
  id: Text,
  shown: Seen<Makeup>,
  puzzle_id: Text,
  place: Int,
) {
  claim if succeeds { is_open_as_shown(old db, id, shown.value) }

  var saved = issue_as_shown(db, id, shown)
  saved.move(puzzle_id, place)
  db.issues.put(id, saved)
}

// allow(mass-assignment): The rules in `shown` are only compared.
export mutation put_easiest_first(_: Staff, edit db: State, id: Text, shown: Seen<Makeup>) {
  claim succeeds == is_open_as_shown(old db, id, shown.value)

  var saved = issue_as_shown(db, id, shown)
  saved.put_easiest_first(db.house_rules)
  db.issues.put(id, saved)
}

// allow(mass-assignment): The rules in `shown` are only compared.
export mutation go_to_press(
  _: Staff,
  edit db: State,
  id: Text,
  shown: Seen<Makeup>,
  shown_credits: Seen<List<Text>>,
) {
  // No name is printed but those that the editor was shown, each with its own puzzle.
  claim if succeeds {
    db.issues.row(id) is some(printed)
      and printed.features.map(it => it.puzzle_id) == shown.value.puzzle_ids
      and printed.has_printed_credits(shown_credits.value)
  }

  // This is when it may, which includes that the names shown are the authors' current ones.
  claim succeeds
    == (is_open_as_shown(old db, id, shown.value)
      and (old db).issues.row(id) is some(was)
      and are_credits(old db, was, shown_credits.value)
      and was.is_fit_to_print((old db).house_rules))

  // It keeps its number and its puzzles, with the grades that they have now.
  claim if succeeds {
    ((old db).issues.row(id), db.issues.row(id)) is (some(was), some(printed))
      and printed.is_printing_of(was, (old db).house_rules)
  }

  var saved = issue_as_shown(db, id, shown)
  credits = lineup.of(db, saved).map(slot => slot.credit)
  message =
    "This issue has changed: an author has a new name. Look at it again, and then try again."
  shown_credits.check_unchanged(credits, message: message)
  saved.go_to_press(db.house_rules, credits)
  db.issues.put(id, saved)
}

// A change to the whole issue could otherwise undo another editor's, which this one hadn't seen.
fn issue_as_shown(db: State, id: Str, shown: Seen<Makeup>) -> Issue {
  claim succeeds == is_open_as_shown(db, id, shown.value)
  claim if succeeds {
    db.issues.row(id) is some(stored) and identical(stored, result)
  }

  saved = open_issue(db, id)
  message = "This issue or the house rules have changed. Look at it again, and then try again."
  shown.check_unchanged(saved.makeup(db.house_rules), message: message)
  saved
}

fn open_issue(db: State, id: Str) -> Issue {
  claim succeeds == (db.issues.row(id) is some(stored) and stored.imprints is none)
  claim if succeeds {
    db.issues.row(id) is some(stored) and identical(stored, result)
  }

  saved = saved_issue(db, id)
  if saved.is_printed() {
    fail calls.invalid("Issue {saved.number} has gone to press, so it can't be changed.")
  }

  saved
}

pub fn saved_issue(db: State, id: Str) -> Issue {
  claim succeeds == (db.issues.row(id) is not none)
  claim if succeeds {
    db.issues.row(id) is some(stored) and identical(stored, result)
  }

  db.issues.get(id) else fail calls.not_found("That issue isn't here. It may have been deleted.")
}

// ## What the proofs go by

spec fn are_credits(db: State, saved: Issue, names: [Text]) -> Bool {
  names.size == saved.features.size and every at, name in names { is_credit(db, saved, at, name) }
}

spec fn is_open_as_shown(db: State, id: Str, shown: Makeup) -> Bool {
  saved = db.issues.row(id) else return false
  saved.imprints is none
    and saved.number == shown.number
    and saved.features.map(feature => feature.puzzle_id) == shown.puzzle_ids
    and db.house_rules == shown.rules
}

spec fn can_be_added(db: State, id: Str, puzzle_id: Str) -> Bool {
  (some(saved), some(chosen)) = (db.issues.row(id), saved_puzzle(db, puzzle_id)) else return false
  saved.imprints is none
    and saved.features.size < 100
    and chosen.status is :accepted
    and not db.has_shape(shape_of(chosen.design.picture))
}

// These tests break each rule in `State.rules` on purpose. The mutations never do, so nothing else
// would notice if a rule were weakened or removed.
import system
import ../share/house_rules { scoring }
import ../share/samples { block, corner, slope }
import ./helpers { design, holding }
import ./issue { Imprint }
import ./puzzle { Decision, Status }

// Ann and Bo are contributors, and Eri is an editor.
fn is_allowed(user_id: Str, before: State, make_edit: fn(edit State)) -> Bool {
  role = if user_id == "eri" { Role.editor } else { Role.contributor }
  var after = copy before, tx = saved_state.fake_tx(user_id, Moment.epoch(), role.rank())
  make_edit(edit after)
  saved_state.run_rules(before, after, edit tx)
  tx.broken_rule is none
}

// Returns whether they may make this change to a puzzle of Ann's.
fn may_change(user_id: Str, was: Puzzle?, now: Puzzle?) -> Bool {
  var before = State {}
  if was is some(saved) { before.puzzles.put("1", Private("ann", saved)) }
  is_allowed(user_id, before, current => {
    current.puzzles.remove("1")
    if now is some(saved) { current.puzzles.put("1", Private("ann", saved)) }
  })
}

fn waiting(picture: Str = corner) -> Puzzle {
  Puzzle { design: design("Corner", picture), status: :waiting, edited_at: Moment.epoch() }
}

fn decided(
  was: Puzzle,
  status: Status,
  editor_id: Str = "eri",
  rules: HouseRules = usual_rules,
) -> Puzzle {
  Puzzle { ..was, status, decision: Decision { editor_id, at: Moment.epoch(), note: "", rules } }
}

test "only an editor can set someone else's name" {
  expect is_allowed(each("ann", "eri"), State {}, current => current.names.put("ann", "Ann"))
  expect not is_allowed("bo", State {}, current => current.names.put("ann", "Ann"))
}

// Hashing goes by the settings of a store that's open.
fn a_password_hash() -> members.PasswordHash {
  with Fs, Disk, FileInfo, FileControl = system.FakeDisk.new() {
    with saved_state.Store = database.open_in("data", store_options) {
      members.hash_password("a-password", database)
    }
  }
}

test "an editor can name someone who's invited, but not once they've joined" {
  has_joined = each(false, true)
  password = if has_joined { a_password_hash() } else { members.no_password() }
  var before = State {}, tx = saved_state.fake_tx("eri", Moment.epoch(), Role.editor.rank())
  ann = members.add_account(edit tx, "ann@example.com", password, database)
  before.names.put(ann.id, "Ann")
  var after = copy before
  if each(false, true) { after.names.remove(ann.id) } else { after.names.put(ann.id, "Other") }
  saved_state.run_rules(before, after, edit tx)
  expect (tx.broken_rule is none) == not has_joined
}

test "nobody can save an invitation as someone else's" {
  sender = each("eri", "flo")
  expect is_allowed("eri", State {}, it => it.inviters.put("ann", sender)) == (sender == "eri")
}

test "only an editor can change the house rules" {
  expect is_allowed("eri", State {}, current => { current.house_rules = scoring(9, 9, 9) })
  expect not is_allowed("ann", State {}, current => { current.house_rules = scoring(9, 9, 9) })
}

test "only its author can add, edit, withdraw or delete a puzzle" {
  user_id = each("ann", "bo", "eri")
  is_author = user_id == "ann"
  expect may_change(user_id, none, waiting()) == is_author
  expect may_change(user_id, waiting(), Puzzle { ..waiting(slope), revision: 2 }) == is_author
  expect may_change(user_id, waiting(), Puzzle { ..waiting(), status: :draft }) == is_author
  expect may_change(user_id, waiting(), none) == is_author
}

test "only an editor decides, in their own name, on a waiting puzzle as it is" {
  status = each(Status.accepted, Status.returned)
  expect may_change("eri", waiting(), decided(waiting(), status))
  expect not may_change(each("ann", "eri"), waiting(), decided(waiting(), status, "ann"))
  expect not may_change("ann", waiting(), Puzzle { ..waiting(), status })
  expect not may_change("eri", Puzzle { ..waiting(), status: :draft }, decided(waiting(), status))
  expect not may_change("eri", waiting(), decided(waiting(), status, rules: scoring(9, 9, 9)))
  expect not may_change("eri", waiting(), decided(Puzzle { ..waiting(block), revision: 2 }, status))
}

test "a puzzle that was sent back can't be reworked in the editors' sight" {
  returned = decided(waiting(), :returned)
  reworked = Puzzle { ..returned, design: design("Corner", slope), revision: 2 }
  expect not may_change("ann", returned, reworked)
  expect may_change("ann", returned, Puzzle { ..reworked, status: :draft })
}

test "a puzzle that gets stuck can be sent back, but not accepted" {
  expect may_change("eri", waiting(slope), decided(waiting(slope), :returned))
  expect not may_change("eri", waiting(slope), decided(waiting(slope), :accepted))
}

// Ann has a puzzle waiting, which Eri has opened.
fn opened_as(version: Version) -> State {
  var desk = State {}
  desk.puzzles.put("1", Private("ann", waiting()))
  desk.openings.put(("1", "eri"), version)
  desk
}

test "an editor decides only on the version that they opened" {
  (revision, rules) = (each(0, 1), each(usual_rules, scoring(9, 9, 9)))
  answered = Private("ann", decided(waiting(), each(Status.accepted, Status.returned)))
  expect is_allowed(
    "eri",
    opened_as(Version { revision, rules }),
    it => it.puzzles.put("1", answered),
  ) == (revision == 1 and rules == usual_rules)
}

test "only its editor can change an opening, and it goes only with its puzzle" {
  (before, user_id) = (opened_as(Version { revision: 0, rules: usual_rules }), each("ann", "eri"))
  latest = Version { revision: 1, rules: usual_rules }
  expect is_allowed(user_id, before, it => it.openings.put(("1", "eri"), latest))
    == (user_id == "eri")
  expect not is_allowed(user_id, before, it => { it.openings.remove(("1", "eri")) })
}

test "a design can't change without its revision" {
  expect not may_change("ann", waiting(), waiting(slope))
}

test "an accepted puzzle never changes" {
  accepted = decided(waiting(), :accepted)
  expect not may_change("ann", accepted, none)
  expect not may_change("ann", accepted, Puzzle { ..accepted, status: :draft })
}

test "nobody gets past a limit, or further past it" {
  (waiting_count, draft_count, status, has_room) = each(
    (19, 480, Status.waiting, true),
    (20, 0, Status.waiting, false),
    (25, 0, Status.waiting, false),
    (25, 474, Status.draft, true),
    (1, 499, Status.draft, false),
    (0, 600, Status.draft, false),
  )
  added = Private("ann", Puzzle { ..waiting(), status })
  expect is_allowed("ann", holding(waiting_count, draft_count), it => it.puzzles.put("new", added))
    == has_room
}

test "only an editor can start, change or delete an issue" {
  var before = State {}
  before.issues.put("a", Issue { number: 12 })
  user_id = each("ann", "eri")
  is_editor = user_id == "eri"
  expect is_allowed(user_id, before, it => it.issues.put(each("a", "b"), Issue { number: 13 }))
    == is_editor
  expect is_allowed(user_id, before, it => { it.issues.remove("a") }) == is_editor
}

test "only an accepted puzzle goes in an issue, and just as it was accepted" {
  (status, id, picture) = (each(Status.all), each("1", "2"), each(corner, slope))
  var before = State {}
  before.puzzles.put("1", Private("ann", decided(waiting(), status)))
  added = Issue { number: 12, features: [Feature(id, design("Corner", picture))] }
  expect is_allowed("eri", before, it => it.issues.put("a", added))
    == (status is :accepted and id == "1" and picture == corner)
}

test "an issue that has gone to press never changes" {
  feature = Feature("1", design("Corner", corner))
  imprint = Imprint { credit: "Ann", grade: :solved(7, 1) }
  printed = Issue { number: 12, features: [feature], imprints: [imprint] }
  var before = State {}
  before.issues.put("a", printed)
  changed = each(
    Issue { ..printed, number: 13 },
    Issue { ..printed, imprints: none },
    Issue { ..printed, imprints: [Imprint { ..imprint, grade: :solved(7, 2) }] },
    Issue { ..printed, imprints: [Imprint { ..imprint, credit: "Bo" }] },
  )
  expect not is_allowed("eri", before, it => it.issues.put("a", changed))
  expect not is_allowed("eri", before, it => { it.issues.remove("a") })
}

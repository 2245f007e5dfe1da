// What editors do with the puzzles that have been sent to them.
import calls { Seen }
import server/backend { Staff, Tx, User }
import server/private_rows { Private }
import ../share/clues { Clues }
import ../share/rulebook { can_be_settled }
import ./access { Found, may_see, saved_puzzle }
import ./puzzle { Decision, Note, Puzzle, Version }
import ./roles { Role }
import ./state { State, database }

// Returns these authors' email addresses, by id. It's a query of its own since one that reads the
// puzzles can't read the accounts, and so that nothing a contributor may call has an address in it.
export query addresses(_: Staff, author_ids: List<Text>) -> Map<Text, Text> {
  accounts = database.members()
  Map.of(author_ids.filter_map(id => accounts.get(id)), member => (member.id, member.name))
}

// Remembers the version that an editor is about to be shown, on its screen or as a proof, unless
// their tab knows of one that they saw before.
// allow(mass-assignment): An opening only affects its own editor's decisions.
export mutation open(editor: Staff, edit db: State, edit tx: Tx, id: Text, seen_before: Version?) {
  spec earlier = (old db).openings.row((id, (old tx).user_id))
  claim succeeds == may_see(old db, User.of_staff(editor), id)
  claim if succeeds and earlier is none {
    if seen_before is none {
      has_looked_at_latest(db, id, tx.user_id)
    } else {
      db.openings.row((id, tx.user_id)) == seen_before
    }
  }

  // Opening it again, wherever that is, can't clear a warning.
  claim if earlier is not none { identical(db, old db) }

  found = access.to_read(db, User.of_staff(editor), id)
  if db.openings.has((id, tx.user_id)) { return }
  db.openings.insert((id, tx.user_id), seen_before else found.puzzle.version(db.house_rules))
}

// allow(mass-assignment): The rules in `shown` are only compared.
export mutation look_again(
  editor: Staff,
  edit db: State,
  edit tx: Tx,
  id: Text,
  shown: Seen<Version>,
) {
  claim if succeeds {
    db.openings.row((id, tx.user_id)) == shown.value and has_looked_at_latest(db, id, tx.user_id)
  }

  current = access.to_read(db, User.of_staff(editor), id).puzzle.version(db.house_rules)
  shown.check_unchanged(current)
  db.openings.put((id, tx.user_id), current)
}

// allow(mass-assignment): The rules in `opened` are only compared.
export mutation accept(
  editor: Staff,
  edit db: State,
  edit tx: Tx,
  id: Text,
  opened: Seen<Version>,
  note: Note,
) {
  // What's accepted is the version that the editor opened, and no later one.
  claim if succeeds {
    (old db).puzzles.get(id) is some(stored)
      and access.visible(User.of_staff(editor), stored)?.revision == opened.value.revision
      and (old db).house_rules == opened.value.rules
  }

  // It's saved as it was sent, with the rules in force, which grade it from then on.
  claim if succeeds {
    saved_puzzle(old db, id) is some(sent)
      and saved_puzzle(db, id) == Puzzle {
        ..sent,
        status: :accepted,
        decision: Decision { editor_id: tx.user_id, at: tx.now, note, rules: (old db).house_rules },
      }
      and db.puzzles.row(id)?.owner == (old db).puzzles.row(id)?.owner
  }

  // Nothing else is asked of a puzzle, so a fair one isn't refused.
  claim if User.of_staff(editor).role > Role.contributor.rank() {
    succeeds
      == (is_as_opened(old db, id, tx.user_id, opened.value)
        and saved_puzzle(old db, id) is some(sent)
        and can_be_settled(Clues.of(sent.design.picture), (old db).house_rules))
  }

  var found = to_decide(db, editor, tx, id)
  found.puzzle.accept(opened.value, decision(db, tx, note))
  db.puzzles.put(id, Private(found.author_id, found.puzzle))
}

// allow(mass-assignment): The rules in `opened` are only compared.
export mutation send_back(
  editor: Staff,
  edit db: State,
  edit tx: Tx,
  id: Text,
  opened: Seen<Version>,
  note: Note,
) {
  claim if succeeds { is_as_opened(old db, id, tx.user_id, opened.value) }
  claim if User.of_staff(editor).role > Role.contributor.rank() {
    succeeds == (is_as_opened(old db, id, tx.user_id, opened.value) and not note.is_blank())
  }

  // It goes back as it was sent, with the editor's note.
  claim if succeeds {
    saved_puzzle(old db, id) is some(sent)
      and saved_puzzle(db, id) == Puzzle {
        ..sent,
        status: :returned,
        decision: Decision { editor_id: tx.user_id, at: tx.now, note, rules: (old db).house_rules },
      }
      and db.puzzles.row(id)?.owner == (old db).puzzles.row(id)?.owner
  }

  var found = to_decide(db, editor, tx, id)
  found.puzzle.send_back(opened.value, decision(db, tx, note))
  db.puzzles.put(id, Private(found.author_id, found.puzzle))
}

// The version that a call names is only what one tab shows, so this goes by what's remembered too.
fn to_decide(db: State, editor: Staff, tx: Tx, id: Str) -> Found {
  found = access.to_read(db, User.of_staff(editor), id)
  if db.openings.get((id, tx.user_id)) is some(opened) {
    found.puzzle.check_can_decide(opened, db.house_rules)
  }

  found
}

fn decision(db: State, tx: Tx, note: Note) -> Decision {
  Decision { editor_id: tx.user_id, at: tx.now, note, rules: db.house_rules }
}

// ## What the proofs go by

spec fn is_as_opened(db: State, id: Text, editor_id: Text, opened: Version) -> Bool {
  saved = saved_puzzle(db, id) else return false
  saved.status is :waiting
    and saved.revision == opened.revision
    and db.house_rules == opened.rules
    and if db.openings.row((id, editor_id)) is some(remembered) { remembered == opened }
}

spec fn has_looked_at_latest(db: State, id: Text, editor_id: Text) -> Bool {
  (some(saved), some(look)) =
    (saved_puzzle(db, id), db.openings.row((id, editor_id))) else return false
  look.revision == saved.revision and saved.is_graded_by(look.rules, db.house_rules)
}

// What editors do with the puzzles that have been sent to them.
import calls { Seen }
import server/backend { Staff, Tx, User }
import server/private_rows { Private }
import ../share/clues { Clues }
import ../share/rulebook { can_be_settled }
import ./access { saved_puzzle }
import ./puzzle { Decision, Note, Puzzle, Version }
import ./roles { Role }
import ./state { State }

// allow(mass-assignment): The rules in `opened` are only compared.
export mutation accept(
  editor: Staff,
  edit db: State,
  edit tx: Tx,
  id: Text,
  opened: Seen<Version>,
  note: Note,
) {
  // What's accepted is the version that the editor opened, and no later one.
  claim if succeeds {
    (old db).puzzles.get(id) is some(stored)
      and access.visible(User.of_staff(editor), stored)?.revision == opened.value.revision
      and (old db).house_rules == opened.value.rules
  }

  // It's saved as it was sent, with the rules in force, which grade it from then on.
  claim if succeeds {
    saved_puzzle(old db, id) is some(sent)
      and saved_puzzle(db, id) == Puzzle {
        ..sent,
        status: :accepted,
        decision: Decision { editor_id: tx.user_id, at: tx.now, note, rules: (old db).house_rules },
      }
      and db.puzzles.row(id)?.owner == (old db).puzzles.row(id)?.owner
  }

  // Nothing else is asked of a puzzle, so a fair one isn't refused.
  claim if User.of_staff(editor).role > Role.contributor.rank() {
    succeeds
      == (is_as_opened(old db, id, opened.value)
        and saved_puzzle(old db, id) is some(sent)
        and can_be_settled(Clues.of(sent.design.picture), (old db).house_rules))
  }

  var found = access.to_read(db, User.of_staff(editor), id)
  found.puzzle.accept(opened.value, decision(db, tx, note))
  db.puzzles.put(id, Private(found.author_id, found.puzzle))
}

// allow(mass-assignment): The rules in `opened` are only compared.
export mutation send_back(
  editor: Staff,
  edit db: State,
  edit tx: Tx,
  id: Text,
  opened: Seen<Version>,
  note: Note,
) {
  claim if succeeds { is_as_opened(old db, id, opened.value) }
  claim if User.of_staff(editor).role > Role.contributor.rank() {
    succeeds == (is_as_opened(old db, id, opened.value) and not note.is_blank())
  }

  // It goes back as it was sent, with the editor's note.
  claim if succeeds {
    saved_puzzle(old db, id) is some(sent)
      and saved_puzzle(db, id) == Puzzle {
        ..sent,
        status: :returned,
        decision: Decision { editor_id: tx.user_id, at: tx.now, note, rules: (old db).house_rules },
      }
      and db.puzzles.row(id)?.owner == (old db).puzzles.row(id)?.owner
  }

  var found = access.to_read(db, User.of_staff(editor), id)
  found.puzzle.send_back(opened.value, decision(db, tx, note))
  db.puzzles.put(id, Private(found.author_id, found.puzzle))
}

fn decision(db: State, tx: Tx, note: Note) -> Decision {
  Decision { editor_id: tx.user_id, at: tx.now, note, rules: db.house_rules }
}

spec fn is_as_opened(db: State, id: Str, opened: Version) -> Bool {
  saved = saved_puzzle(db, id) else return false
  saved.status is :waiting and saved.revision == opened.revision and db.house_rules == opened.rules
}

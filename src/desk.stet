// What editors do with the puzzles that have been sent to them.
import calls { Seen }
import server/backend { Staff, Tx, User }
import server/private_rows { Private }
import ./access
import ./puzzle { Decision, Note, Version }
import ./state { State }

// allow(mass-assignment): The rules in `opened` are only compared.
export mutation accept(
  editor: Staff,
  edit db: State,
  edit tx: Tx,
  id: Text,
  opened: Seen<Version>,
  note: Note,
) {
  // What's accepted is the version that the editor opened, and no later one.
  claim if succeeds {
    (old db).puzzles.get(id) is some(stored)
      and access.visible(User.of_staff(editor), stored)?.revision == opened.value.revision
      and (old db).house_rules == opened.value.rules
  }

  var found = access.to_read(db, User.of_staff(editor), id)
  found.puzzle.accept(opened.value, decision(db, tx, note))
  db.puzzles.put(id, Private(found.author_id, found.puzzle))
}

// allow(mass-assignment): The rules in `opened` are only compared.
export mutation send_back(
  editor: Staff,
  edit db: State,
  edit tx: Tx,
  id: Text,
  opened: Seen<Version>,
  note: Note,
) {
  var found = access.to_read(db, User.of_staff(editor), id)
  found.puzzle.send_back(opened.value, decision(db, tx, note))
  db.puzzles.put(id, Private(found.author_id, found.puzzle))
}

fn decision(db: State, tx: Tx, note: Note) -> Decision {
  Decision { editor_id: tx.user_id, at: tx.now, note, rules: db.house_rules }
}

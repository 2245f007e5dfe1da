// What editors do with the puzzles that have been sent to them.
import calls { Seen }
import server/backend { Now, Staff, User }
import server/private_rows { Private }
import ./access
import ./puzzle { Decision, Note, Version }
import ./state { State }

// allow(mass-assignment): The rules in `opened` are only compared.
export mutation accept(
  editor: Staff,
  now: Now,
  edit db: State,
  id: Text,
  opened: Seen<Version>,
  note: Note,
) {
  var found = access.to_read(db, User.of_staff(editor), id)
  found.puzzle.accept(opened.value, Decision {
    editor_id: editor.id,
    at: now,
    note,
    rules: db.house_rules,
  })

  db.puzzles.put(id, Private(found.author_id, found.puzzle))
}

// allow(mass-assignment): The rules in `opened` are only compared.
export mutation send_back(
  editor: Staff,
  now: Now,
  edit db: State,
  id: Text,
  opened: Seen<Version>,
  note: Note,
) {
  var found = access.to_read(db, User.of_staff(editor), id)
  found.puzzle.send_back(opened.value, Decision {
    editor_id: editor.id,
    at: now,
    note,
    rules: db.house_rules,
  })

  db.puzzles.put(id, Private(found.author_id, found.puzzle))
}

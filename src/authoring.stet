// What contributors do with their own puzzles.
import calls { Edit, Seen }
import codec
import server/backend { After, Now, User }
import server/private_rows { Private }
import ./access
import ./puzzle { Design, Puzzle }
import ./state { State }

// The id is random, since one from the store's counter would tell how much others have drawn.
export mutation create(_: User, design: Design) -> After<NewPuzzle, Text> {
  After(NewPuzzle { id: codec.hex(Random.bytes(12)), design })
}

data NewPuzzle { id: Text, design: Design }

NewPuzzle is backend.Change {
  fn save(self, user: User, edit db: State, edit tx: backend.Tx) -> Text {
    db.puzzles.insert(@id, Private(user.id, Puzzle(@design, tx.now)))
    @id
  }
}

export query design_to_edit(user: User, db: State, id: Text) -> Design {
  access.to_change(db, user, id).design
}

export mutation revise(
  user: User,
  now: Now,
  edit db: State,
  id: Text,
  change: Edit<Design>,
) -> Design {
  var saved = access.to_change(db, user, id)
  saved.revise(change.over(saved.design), now)
  db.puzzles.put(id, Private(user.id, saved))
  saved.design
}

export mutation send(user: User, now: Now, edit db: State, id: Text, revision: Seen<Int>) {
  var saved = access.to_change(db, user, id)
  revision.check_unchanged(saved.revision)
  saved.send(now)
  db.puzzles.put(id, Private(user.id, saved))
}

export mutation withdraw(user: User, edit db: State, id: Text) {
  var saved = access.to_change(db, user, id)
  saved.withdraw()
  db.puzzles.put(id, Private(user.id, saved))
}

export mutation delete(user: User, edit db: State, id: Text, revision: Seen<Int>) {
  revision.check_unchanged(access.to_change(db, user, id).revision)
  db.puzzles.remove(id)
  for key in db.openings.all().under(id).keys() { db.openings.remove(key) }
}

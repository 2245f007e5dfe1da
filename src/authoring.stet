// What contributors do with their own puzzles.
import calls { Edit, Seen }
import codec
import server/backend { After, Now, User }
import server/private_rows { Private }
import ./access { saved_puzzle }
import ./puzzle { Design, Puzzle }
import ./quota
import ./state { State }

// The id is random, since one from the store's counter would tell how much others have drawn.
export mutation create(_: User, design: Design) -> After<NewPuzzle, Text> {
  After(NewPuzzle { id: codec.hex(Random.bytes(12)), design })
}

data NewPuzzle { id: Text, design: Design }

NewPuzzle is backend.Change {
  fn save(self, user: User, edit db: State, edit tx: backend.Tx) -> Text {
    quota.check_can_save_another(db, user.id)
    db.puzzles.insert(@id, Private(user.id, Puzzle(@design, tx.now)))
    @id
  }
}

export query design_to_edit(user: User, db: State, id: Text) -> Design {
  access.to_change(db, user, id).design
}

export mutation revise(
  user: User,
  now: Now,
  edit db: State,
  id: Text,
  change: Edit<Design>,
) -> Design {
  var saved = access.to_change(db, user, id)
  saved.revise(change.over(saved.design), now)
  db.puzzles.put(id, Private(user.id, saved))
  saved.design
}

export mutation send(user: User, now: Now, edit db: State, id: Text, revision: Seen<Int>) {
  // Only a 21st is refused for the limit, and one that's waiting already isn't one more.
  claim if (old db).puzzles.row(id)?.owner == user.id and saved_puzzle(old db, id) is some(was) {
    succeeds
      == (was.status is not :accepted
        and was.revision == revision.value
        and (was.status is :waiting or quota.waiting_count(old db, user.id) < 20))
  }

  var saved = access.to_change(db, user, id)
  revision.check_unchanged(saved.revision)
  if saved.status is not :waiting { quota.check_can_send_another(db, user.id) }
  saved.send(now)
  db.puzzles.put(id, Private(user.id, saved))
}

export mutation withdraw(user: User, edit db: State, id: Text) {
  var saved = access.to_change(db, user, id)
  saved.withdraw()
  db.puzzles.put(id, Private(user.id, saved))
}

export mutation delete(user: User, edit db: State, id: Text, revision: Seen<Int>) {
  revision.check_unchanged(access.to_change(db, user, id).revision)
  db.puzzles.remove(id)
  for key in db.openings.all().under(id).keys() { db.openings.remove(key) }
}

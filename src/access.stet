// Who may see and do what. Queries and mutations get their puzzles from these functions, and don't
// test the user themselves.
import calls
import server/backend { User }
import server/private_rows { Private }
import ./puzzle { Puzzle, Status }
import ./roles { Role }
import ./state { State }

// A puzzle that the user may see.
pub data Found { id: Text, author_id: Text, puzzle: Puzzle }

// Returns none if the user may not see this puzzle.
pub fn visible(user: User, stored: Private<Puzzle>) -> Puzzle? {
  claim if stored.owner == user.id { result is not none }
  claim if result is some(shown) and stored.owner != user.id {
    user.role >= Role.editor.rank() and shown.status is not :draft
  }

  // An editor is given every puzzle that has been sent, and anyone gets a puzzle just as it's
  // saved.
  claim if user.role >= Role.editor.rank() and inside(stored)?.status != :draft {
    result is not none
  }

  claim result is none or result == inside(stored)

  saved = try stored.read(private_rows.read_as(stored.owner))
  is_on_their_desk = is_editor(user) and saved.status is not :draft
  if stored.owner == user.id or is_on_their_desk { saved } else { none }
}

pub fn is_editor(user: User) -> Bool { user.role >= Role.editor.rank() }

fn find(db: State, user: User, id: Str) -> Found? {
  claim (result is not none) == may_see(db, user, id)
  claim if result is some(found) { found.id == id and found.is_saved_in(db) }

  stored = try db.puzzles.get(id)
  Found { id, author_id: stored.owner, puzzle: try visible(user, stored) }
}

// A puzzle that's hidden gets the same refusal as one that doesn't exist.
pub fn to_read(db: State, user: User, id: Str) -> Found {
  claim succeeds == may_see(db, user, id)
  claim if succeeds { result.id == id and result.is_saved_in(db) }

  find(db, user, id)
    else fail calls.not_found("That puzzle isn't here. It may have been withdrawn or deleted.")
}

pub fn own_puzzles(db: State, user: User) -> List<Found> {
  claim every found in result { found.is_saved_in(db) and found.author_id == user.id }
  claim every id: Text {
    if db.puzzles.row(id)?.owner == user.id {
      any found in result { found.id == id }
    }
  }

  db.puzzles.all_with_key(it => it.author, user.id).keys().filter_map(id => find(db, user, id))
}

pub fn with_status(db: State, user: User, status: Status) -> List<Found> {
  claim every found in result {
    found.is_saved_in(db) and may_see(db, user, found.id) and found.puzzle.status == status
  }

  claim every id: Text {
    if may_see(db, user, id) and saved_puzzle(db, id)?.status == status {
      any found in result { found.id == id }
    }
  }

  ids = db.puzzles.all_with_key(it => it.status, status.name).keys()
  prove every id: Text {
    if saved_puzzle(db, id)?.status == status { ids.has(id) }
  }

  ids.filter_map(id => find(db, user, id))
}

pub fn to_change(db: State, user: User, id: Str) -> Puzzle {
  claim succeeds
    == (db.puzzles.row(id)?.owner == user.id and saved_puzzle(db, id)?.status != :accepted)
  claim if succeeds { saved_puzzle(db, id) == result }

  found = to_read(db, user, id)
  if change_refusal(user, found) is some(reason) { fail calls.forbidden(reason) }
  found.puzzle
}

// Returns why the user may not edit, send, withdraw or delete this puzzle, or none if they may.
pub fn change_refusal(user: User, found: Found) -> Str? {
  if found.author_id != user.id { return "Only its author can change a puzzle." }
  if found.puzzle.status is :accepted {
    return "This puzzle has been accepted, so it can't be changed."
  }

  none
}

// ## What the proofs go by

// Its author may see a puzzle, and so may an editor or an admin once it has been sent.
pub spec fn may_see(db: State, user: User, id: Str) -> Bool {
  stored = db.puzzles.row(id) else return false
  stored.owner == user.id
    or (user.role > Role.contributor.rank() and inside(stored)?.status != :draft)
}

pub spec fn saved_puzzle(db: State, id: Str) -> Puzzle? { inside(try db.puzzles.row(id)) }

spec fn inside(stored: Private<Puzzle>) -> Puzzle? {
  stored.read(private_rows.read_as(stored.owner))
}

pub spec fn Found.is_saved_in(self, db: State) -> Bool {
  db.puzzles.row(@id)?.owner == @author_id and saved_puzzle(db, @id) == @puzzle
}

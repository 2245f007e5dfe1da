// Who may see and do what. Queries and mutations get their puzzles from these functions, and don't
// test the user themselves.
import calls
import server/backend { User }
import server/private_rows { Private }
import ./puzzle { Puzzle, Status }
import ./roles { Role }
import ./state { State }

// A puzzle that the user may see.
pub data Found { id: Text, author_id: Text, puzzle: Puzzle }

// Returns none if the user may not see this puzzle.
pub fn visible(user: User, stored: Private<Puzzle>) -> Puzzle? {
  claim if stored.owner == user.id { result is not none }
  claim if result is some(shown) and stored.owner != user.id {
    user.role >= Role.editor.rank() and shown.status is not :draft
  }

  saved = try stored.read(private_rows.read_as(stored.owner))
  is_on_their_desk = is_editor(user) and saved.status is not :draft
  if stored.owner == user.id or is_on_their_desk { saved } else { none }
}

pub fn is_editor(user: User) -> Bool { user.role >= Role.editor.rank() }

fn find(db: State, user: User, id: Str) -> Found? {
  stored = try db.puzzles.get(id)
  Found { id, author_id: stored.owner, puzzle: try visible(user, stored) }
}

// A puzzle that's hidden gets the same refusal as one that doesn't exist.
pub fn to_read(db: State, user: User, id: Str) -> Found {
  find(db, user, id)
    else fail calls.not_found("That puzzle isn't here. It may have been withdrawn or deleted.")
}

pub fn own_puzzles(db: State, user: User) -> List<Found> {
  db.puzzles.all_with_key(it => it.author, user.id).keys().filter_map(id => find(db, user, id))
}

pub fn with_status(db: State, user: User, status: Status) -> List<Found> {
  db.puzzles.all_with_key(it => it.status, status.name).keys().filter_map(id => find(db, user, id))
}

pub fn to_change(db: State, user: User, id: Str) -> Puzzle {
  found = to_read(db, user, id)
  if change_refusal(user, found) is some(reason) { fail calls.forbidden(reason) }
  found.puzzle
}

// Returns why the user may not edit, send, withdraw or delete this puzzle, or none if they may.
pub fn change_refusal(user: User, found: Found) -> Str? {
  if found.author_id != user.id { return "Only its author can change a puzzle." }
  if found.puzzle.status is :accepted {
    return "This puzzle has been accepted, so it can't be changed."
  }

  none
}

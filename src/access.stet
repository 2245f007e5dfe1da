// Who may see and do what. Queries and mutations get their puzzles from these functions, and don't
// test the user themselves.
import server/backend { User }
import server/private_rows { Private }
import ./puzzle { Puzzle }
import ./state { State }

// Returns none if the user may not see this puzzle.
pub fn visible(user: User, stored: Private<Puzzle>) -> Puzzle? {
  claim (result is not none) == (stored.owner == user.id)

  stored.read(private_rows.read_as(user.id))
}

// A puzzle that the user may see.
pub data Found { id: Text, author_id: Text, puzzle: Puzzle }

fn find(db: State, user: User, id: Str) -> Found? {
  stored = try db.puzzles.get(id)
  Found { id, author_id: stored.owner, puzzle: try visible(user, stored) }
}

pub fn own_puzzles(db: State, user: User) -> List<Found> {
  db.puzzles.all_with_key(it => it.author, user.id).keys().filter_map(id => find(db, user, id))
}

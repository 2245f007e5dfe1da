// What contributors do with their own puzzles.
import server/backend { User }
import ./access
import ./state { State }

export query mine(user: User, db: State) -> List<Text> {
  access.own_puzzles(db, user).map(found => found.puzzle.design.title)
}

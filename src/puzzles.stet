// Puzzles as the page is shown them.
import server/backend { User }
import ./access
import ./account
import ./puzzle { Design, Status }
import ./state { State }

pub data Details {
  id: Text,
  design: Design,
  revision: Int,
  status: Status,
  author: Text,
  edited_at: Moment,
  may_change: Bool,
}

export query one(user: User, db: State, id: Text) -> Details {
  found = access.to_read(db, user, id)
  saved = found.puzzle
  Details {
    id,
    design: saved.design,
    revision: saved.revision,
    status: saved.status,
    author: account.name_of(db, found.author_id),
    edited_at: saved.edited_at,
    may_change: access.change_refusal(user, found) is none,
  }
}

export query mine(user: User, db: State) -> List<Text> {
  access.own_puzzles(db, user).map(found => found.puzzle.design.title)
}

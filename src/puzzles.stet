// Puzzles as the page is shown them.
import server/backend { User }
import ../share/grading { Grade }
import ./access { Found, may_see, saved_puzzle }
import ./account
import ./placings { Place }
import ./puzzle { Design, Status, Version }
import ./roles { Role }
import ./state { State }

// A puzzle in a list.
pub data Summary {
  key id: Text,
  design: Design,
  status: Status,
  grade: Grade,
  edited_at: Moment,
  printed_in: Place?,
}

fn Summary.of(db: State, found: Found) -> Summary {
  saved = found.puzzle
  Summary {
    id: found.id,
    design: saved.design,
    status: saved.status,
    grade: saved.grade(db.house_rules),
    edited_at: saved.edited_at,
    printed_in: placings.where_printed(db, found),
  }
}

pub data Shelf { puzzles: List<Summary>, page: Size, page_count: Size }

// Each puzzle on a page has to be solved, so this also limits the work that a call can ask for.
const shelf_size = 24

// The one that was edited last comes first.
export query mine(user: User, db: State, page: Int) -> Shelf {
  claim succeeds and every summary in result.puzzles {
    db.puzzles.row(summary.id)?.owner == user.id
      and saved_puzzle(db, summary.id) is some(saved)
      and summary.design == saved.design
      and saved.has_grade(summary.grade, db.house_rules)
  }

  own = access.own_puzzles(db, user).sorted_by(found => found.puzzle.edited_at).reversed()
  page_count = max(1, own.size.ceil_div(shelf_size))
  nearest_page = page.clamp(1, page_count)
  shown = own[(nearest_page - 1) * shelf_size..min(nearest_page * shelf_size, own.size)]
  Shelf { puzzles: shown.map(found => Summary.of(db, found)), page: nearest_page, page_count }
}

// The page works out the steps for itself, from the picture and the version's rules.
pub data Details {
  id: Text,
  design: Design,
  version: Version,
  opened: Version?,  // The version that this editor has looked at.
  status: Status,
  author: Text,
  author_id: Text,
  edited_at: Moment,
  reply: Reply?,
  printed_in: Place?,
  may_change: Bool,
  may_decide: Bool,
  needs_opening: Bool,  // The page calls `desk.open` before it shows the puzzle.
}

// The latest decision on a puzzle.
pub data Reply { editor: Text, at: Moment, note: Text }

export query one(user: User, db: State, id: Text) -> Details {
  claim succeeds == may_see(db, user, id)
  claim if succeeds {
    saved_puzzle(db, id) is some(stored)
      and (result.design, result.version.revision) == (stored.design, stored.revision)
      and stored.is_graded_by(result.version.rules, db.house_rules)
  }

  // An editor is told to open any puzzle that they might yet decide on, until they have.
  claim if succeeds {
    result.opened == db.openings.row((id, user.id))
      and result.needs_opening
        == (user.role > Role.contributor.rank()
          and saved_puzzle(db, id)?.status != :accepted
          and result.opened is none)
  }

  found = access.to_read(db, user, id)
  saved = found.puzzle
  opened = db.openings.get((id, user.id))
  Details {
    id,
    design: saved.design,
    version: saved.version(db.house_rules),
    opened,
    status: saved.status,
    author: account.name_of(db, found.author_id),
    author_id: found.author_id,
    edited_at: saved.edited_at,
    reply: saved.decision.map(decision => Reply {
      editor: account.name_of(db, decision.editor_id),
      at: decision.at,
      note: decision.note,
    }),
    printed_in: placings.where_printed(db, found),
    may_change: access.change_refusal(user, found) is none,
    may_decide: access.is_editor(user) and saved.status is :waiting,
    needs_opening: access.is_editor(user) and saved.status is not :accepted and opened is none,
  }
}

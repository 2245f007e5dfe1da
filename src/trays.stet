// The editors' lists of the puzzles that are waiting, sent back and accepted.
import fields
import text_search
import extra/data_table { Query, ServerPage }
import extra/text_order
import server/backend { Staff, User }
import ../share/grading { Grade }
import ../share/picture { Picture }
import ./access { Found }
import ./account { name_of }
import ./placings { Placing }
import ./puzzle { Status }
import ./state { State }

pub table Tray | status: Status {
  waiting      | :waiting
  returned     | :returned
  accepted     | :accepted
}

pub data Entry {
  id: Text,
  title: Text,
  picture: Picture,
  author: Text,
  author_id: Text,
  grade: Grade,
  sent_at: Moment?,
  placing: Placing?,  // Only an accepted puzzle is given this.
}

pub Entry is fields.Fields

export query count(_: Staff, db: State, tray: Tray) -> Int {
  db.puzzles.count_by(it => it.status, tray.status.name)
}

// Only the page's puzzles are solved, unless the order is by grade. The filter "unused" leaves out
// those whose picture is in an issue.
export query list(editor: Staff, db: State, tray: Tray, query: Query) -> ServerPage<Entry> {
  var puzzles = access.with_status(db, User.of_staff(editor), tray.status)
  words = query.search_words()
  puzzles.retain(found => {
    searched = "{found.puzzle.design.title} {name_of(db, found.author_id)}"
    words.all(word => text_search.contains(searched, word))
  })

  if query.filter_value("unused") != "" {
    puzzles.retain(found => placings.is_unused(db, found.puzzle.design.picture))
  }

  order = query.order("sent_at")
  puzzles.sort_by(found => found.puzzle.sent_at else found.puzzle.edited_at)
  match order.field {
    "title" => text_order.sort_by(edit puzzles, found => found.puzzle.design.title)
    "author" => text_order.sort_by(edit puzzles, found => name_of(db, found.author_id))
    "grade" => puzzles = easiest_first(db, puzzles)
    else => {}
  }

  if order.is_descending { puzzles.reverse() }
  page = query.page_of(puzzles)
  ServerPage {
    rows: page.rows.map(found => entry(db, found)),
    total: page.total,
    query: page.query,
  }
}

// The stuck ones come last.
fn easiest_first(db: State, puzzles: [Found]) -> List<Found> {
  scores = puzzles.map(found => found.puzzle.grade(db.house_rules).difficulty())
  List.filled_by(puzzles.size, at => at).sorted_by(at => scores[at]).map(at => puzzles[at])
}

fn entry(db: State, found: Found) -> Entry {
  claim result.id == found.id and found.puzzle.has_grade(result.grade, db.house_rules)

  Entry {
    id: found.id,
    title: found.puzzle.design.title,
    picture: found.puzzle.design.picture,
    author: name_of(db, found.author_id),
    author_id: found.author_id,
    grade: found.puzzle.grade(db.house_rules),
    sent_at: found.puzzle.sent_at,
    placing: if found.puzzle.status is :accepted {
      placings.of_picture(db, found.puzzle.design.picture)
    } else {
      none
    },
  }
}

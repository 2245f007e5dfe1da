// How editors make up the magazine's issues. A call names an issue by its id, since its number can
// pass to another.
import calls { Edit, Seen }
import codec
import fields
import server/backend { After, Staff }
import ./issue { Issue, IssueNumber }
import ./state { State }

pub data Listing { key id: Text, number: Int }
pub Listing is fields.Fields

// The highest number comes first.
export query list(_: Staff, db: State) -> List<Listing> {
  db.issues.all_by(it => it.number).reversed().map(row => {
    row.read(saved => Listing { id: row.key(), number: saved.number })
  })
}

// All that an editor's decision about an issue depends on.
pub data Makeup { number: IssueNumber }

pub data Contents { makeup: Makeup }

export query one(_: Staff, db: State, id: Text) -> Contents {
  Contents { makeup: Makeup { number: saved_issue(db, id).number } }
}

// The id is random, since one from the store's counter would tell how much others have saved.
export mutation start(_: Staff, number: IssueNumber) -> After<NewIssue, Text> {
  After(NewIssue { id: codec.hex(Random.bytes(12)), number })
}

data NewIssue { id: Text, number: IssueNumber }

NewIssue is backend.Change {
  fn save(self, _: Staff, edit db: State, edit _tx: backend.Tx) -> Text {
    check_is_free(db, @number)
    db.issues.insert(@id, Issue { number: @number })
    @id
  }
}

export mutation renumber(
  _: Staff,
  edit db: State,
  id: Text,
  change: Edit<IssueNumber>,
) -> IssueNumber {
  saved = saved_issue(db, id)
  number = change.over(saved.number)
  if number != saved.number { check_is_free(db, number) }
  db.issues.put(id, Issue { ..saved, number })
  number
}

fn check_is_free(db: State, number: IssueNumber) {
  if db.issues.count_by(it => it.number, number) > 0 {
    fail calls.invalid("There's already an issue {number}.")
  }
}

export mutation delete(_: Staff, edit db: State, id: Text, shown: Seen<Makeup>) {
  shown.check_unchanged(Makeup { number: saved_issue(db, id).number })
  db.issues.remove(id)
}

fn saved_issue(db: State, id: Str) -> Issue {
  db.issues.get(id) else fail calls.not_found("That issue isn't here. It may have been deleted.")
}

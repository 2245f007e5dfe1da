// How many puzzles one person may have, so that nobody can bury the desk. Someone who's over a
// limit is only stopped from adding to it.
import calls
import ./puzzle { Status }
import ./state { State }

const max_waiting = 20
const max_unaccepted = 500

pub fn waiting_count(db: State, author_id: Text) -> Int {
  db.puzzles.count_by(it => it.waiting_author, author_id)
}

pub fn unaccepted_count(db: State, author_id: Text) -> Int {
  db.puzzles.count_by(it => it.unaccepted_author, author_id)
}

pub fn check_can_send_another(db: State, author_id: Text) {
  claim succeeds == (waiting_count(db, author_id) < 20)

  if waiting_count(db, author_id) >= max_waiting {
    fail calls.invalid(
      "You can have at most {max_waiting} puzzles waiting. Withdraw one, or wait for an editor's answer."
    )
  }
}

pub fn check_can_save_another(db: State, author_id: Text) {
  claim succeeds == (unaccepted_count(db, author_id) < 500)

  if unaccepted_count(db, author_id) >= max_unaccepted {
    fail calls.invalid(
      "You can have at most {max_unaccepted} puzzles that aren't accepted. Delete one to make room."
    )
  }
}

// For `State.rules`. It tests one puzzle's change, and a status is none if the puzzle isn't there.
pub fn is_kept(after: State, author_id: Text, was: Status?, now: Status?) -> Bool {
  joins_queue = now == :waiting and was != :waiting
  is_one_more = now is some(:draft | :waiting | :returned) and was is none | some(:accepted)
  (not joins_queue or waiting_count(after, author_id) <= max_waiting)
    and (not is_one_more or unaccepted_count(after, author_id) <= max_unaccepted)
}

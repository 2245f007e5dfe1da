// Proves that asking for a puzzle by its id tells nothing about one that's hidden from the caller,
// not even that it exists. Nothing calls this code.
import calls { Edit, Seen }
import server/backend { Now, Staff, Tx, User }
import ./access { may_see }
import ./authoring
import ./desk
import ./puzzle { Design, Note, Version }
import ./puzzles { Details }
import ./state { State }

// These two list the exports that take a puzzle's id. Add a case for each new one.
pub type Request =
  | one
  | design_to_edit
  | revise(Now, Edit<Design>)
  | send(Now, Seen<Int>)
  | withdraw
  | delete(Seen<Int>)

pub type Verdict = accept(Seen<Version>, Note) | send_back(Seen<Version>, Note)

type Reply = details(Details) | design(Design) | done
type Outcome<T, E> = replied(T) | refused(E)

pub fn a_hidden_puzzle_changes_no_reply(
  edit db: State,
  user: User,
  request: Request,
  id: Text,
  hidden_id: Text,
) -> ProofOnly<Bool> fails nothing {
  claim result

  first = outcome_of(() => answer(copy db, user, request, id))
  db.puzzles.remove(hidden_id)
  second = outcome_of(() => answer(copy db, user, request, id))
  proof_only(may_see(old db, user, hidden_id) or identical(first, second))
}

pub fn a_draft_is_refused_as_if_it_were_missing(
  edit db: State,
  editor: Staff,
  edit tx: Tx,
  verdict: Verdict,
  id: Text,
) -> ProofOnly<Bool> fails nothing {
  claim result

  first = outcome_of(() => decide(copy db, editor, edit tx, verdict, id))
  db.puzzles.remove(id)
  second = outcome_of(() => decide(copy db, editor, edit tx, verdict, id))
  proof_only(may_see(old db, User.of_staff(editor), id) or identical(first, second))
}

fn outcome_of<T, E>(call: fn() -> T fails E) -> Outcome<T, E> {
  reply = call() catch refusal { return :refused(refusal) }
  :replied(reply)
}

// allow(lost-edit): Only the reply is wanted, and the first call mustn't affect the second.
fn answer(take db: State, user: User, request: Request, id: Text) -> Reply {
  match request {
    :one => return :details(puzzles.one(user, db, id))
    :design_to_edit => return :design(authoring.design_to_edit(user, db, id))
    :revise(now, change) => return :design(authoring.revise(user, now, edit db, id, change))
    :send(now, revision) => authoring.send(user, now, edit db, id, revision)
    :withdraw => authoring.withdraw(user, edit db, id)
    :delete(revision) => authoring.delete(user, edit db, id, revision)
  }

  :done
}

// allow(lost-edit): As above.
fn decide(take db: State, editor: Staff, edit tx: Tx, verdict: Verdict, id: Text) -> Reply {
  match verdict {
    :accept(opened, note) => desk.accept(editor, edit db, edit tx, id, opened, note)
    :send_back(opened, note) => desk.send_back(editor, edit db, edit tx, id, opened, note)
  }

  :done
}

// Proves that asking for a puzzle by its id tells nothing about one that's hidden from the caller,
// not even that it exists. Nothing calls this code.
import calls { Edit, Seen }
import server/backend { Now, Staff, Tx, User }
import ./access { may_see }
import ./authoring
import ./desk
import ./issue { Makeup }
import ./issues
import ./puzzle { Design, Note, Version }
import ./puzzles { Details }
import ./state { State }

// These two list the exports that take a puzzle's id. Add a case for each new one.
pub type Request =
  | one
  | design_to_edit
  | revise(Now, Edit<Design>)
  | send(Now, Seen<Int>)
  | withdraw
  | delete(Seen<Int>)

pub type DeskRequest =
  | open(Version?)
  | look_again(Seen<Version>)
  | accept(Seen<Version>, Note)
  | send_back(Seen<Version>, Note)
  | add_to_issue(Text)
  | take_out_of_issue(Text)
  | move_in_issue(Text, Seen<Makeup>, Int)

type Reply = details(Details) | design(Design) | done
type Outcome<T, E> = replied(T) | refused(E)

pub fn a_hidden_puzzle_changes_no_reply(
  edit db: State,
  user: User,
  request: Request,
  id: Text,
  hidden_id: Text,
) -> ProofOnly<Bool> fails nothing {
  claim result

  first = outcome_of(() => answer(copy db, user, request, id))
  db.puzzles.remove(hidden_id)
  second = outcome_of(() => answer(copy db, user, request, id))
  proof_only(may_see(old db, user, hidden_id) or identical(first, second))
}

pub fn a_draft_is_refused_as_if_it_were_missing(
  edit db: State,
  editor: Staff,
  edit tx: Tx,
  request: DeskRequest,
  id: Text,
) -> ProofOnly<Bool> fails nothing {
  claim result

  first = outcome_of(() => answer_editor(copy db, editor, edit tx, request, id))
  db.puzzles.remove(id)
  second = outcome_of(() => answer_editor(copy db, editor, edit tx, request, id))
  proof_only(may_see(old db, User.of_staff(editor), id) or identical(first, second))
}

fn outcome_of<T, E>(call: fn() -> T fails E) -> Outcome<T, E> {
  reply = call() catch refusal { return :refused(refusal) }
  :replied(reply)
}

// allow(lost-edit): Only the reply is wanted, and the first call mustn't affect the second.
fn answer(take db: State, user: User, request: Request, id: Text) -> Reply {
  match request {
    :one => return :details(puzzles.one(user, db, id))
    :design_to_edit => return :design(authoring.design_to_edit(user, db, id))
    :revise(now, change) => return :design(authoring.revise(user, now, edit db, id, change))
    :send(now, revision) => authoring.send(user, now, edit db, id, revision)
    :withdraw => authoring.withdraw(user, edit db, id)
    :delete(revision) => authoring.delete(user, edit db, id, revision)
  }

  :done
}

// allow(lost-edit): As above.
fn answer_editor(
  take db: State,
  editor: Staff,
  edit tx: Tx,
  request: DeskRequest,
  id: Text,
) -> Reply {
  match request {
    :open(seen_before) => desk.open(editor, edit db, edit tx, id, seen_before)
    :look_again(shown) => desk.look_again(editor, edit db, edit tx, id, shown)
    :accept(opened, note) => desk.accept(editor, edit db, edit tx, id, opened, note)
    :send_back(opened, note) => desk.send_back(editor, edit db, edit tx, id, opened, note)
    :add_to_issue(issue_id) => issues.add(editor, edit db, issue_id, id)
    :take_out_of_issue(issue_id) => issues.take_out(editor, edit db, issue_id, id)
    :move_in_issue(issue_id, shown, place) =>
      issues.move(editor, edit db, issue_id, shown, id, place)
  }

  :done
}

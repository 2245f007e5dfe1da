// What the server saves, and the rules that it follows. Rows are held in memory, and each change is
// synced to a log on disk before the reply is sent.
import server/members
import server/private_rows { Private }
import server/saved_state
import server/store
import ../share/clues { Clues }
import ../share/grading { is_solvable }
import ../share/house_rules { HouseRules, usual_rules }
import ../share/rulebook { can_be_settled }
import ../share/shape { shape_of }
import ./issue { Feature, Issue }
import ./puzzle { Puzzle, Version }
import ./roles { Role }
import ./quota

// Each subject's rules are in a part of this module, so that `contents` can stay private.
part state/people_rules, state/puzzle_rules, state/opening_rules, state/issue_rules

// A form shows the message that follows each `where`.
pub type UserName = Text
  where not it.is_blank() and it.char_count() <= 100, "Enter a name of up to 100 characters."

pub type State {
  // By user id. Show these to others. Only editors may be shown email addresses.
  pub names: store.Table<Text, UserName> = store.Table(),

  // By id. A row's owner is the puzzle's author.
  pub puzzles: store.Table<Text, Private<Puzzle>, store.InMemory, PuzzleIndexes> = store.Table(),
  pub house_rules: HouseRules = usual_rules,

  // By puzzle id and editor's id. It's the version that they first opened, or last looked at again.
  pub openings: store.Table<(Text, Text), Version> = store.Table(),

  // By id. Only editors may be shown these.
  pub issues: store.Table<Text, Issue, store.InMemory, IssueIndexes> = store.Table(),

  // By user id, the id of whoever invited them last. They may have joined since.
  pub inviters: store.Table<Text, Text, store.InMemory, InviterIndexes> = store.Table(),
}

pub data PuzzleIndexes {
  author: store.Index<Text>,
  status: store.Index<Text>,
  waiting_author: store.Index<Text>,
  unaccepted_author: store.Index<Text>,
}

pub PuzzleIndexes is store.Indexes<Text, Private<Puzzle>> {
  fn add_keys(edit self, _id: Text, stored: Private<Puzzle>) {
    @author.add(stored.owner)
    status = stored.read_for_index(@status).status
    @status.add(status.name)
    if status is :waiting { @waiting_author.add(stored.owner) }
    if status is not :accepted { @unaccepted_author.add(stored.owner) }
  }
}

pub data IssueIndexes { number: store.Index<Int>, shape: store.Index<Text> }

pub IssueIndexes is store.Indexes<Text, Issue> {
  fn add_keys(edit self, _id: Text, saved: Issue) {
    claim every number: Int {
      @number.has(number) == (old @number.has(number) or number == saved.number)
    }

    claim every shape: Text {
      @shape.has(shape) == (old @shape.has(shape) or saved.has_shape(shape))
    }

    @number.add_unique(saved.number)
    spec numbered = @number
    for at, feature in saved.features {
      invariant identical(@number, numbered)
      invariant every shape: Text {
        @shape.has(shape)
          == (old @shape.has(shape) or any done in saved.features[..at] { done.shape == shape })
      }

      @shape.add_unique(feature.shape)
    }
  }
}

pub data InviterIndexes { inviter: store.Index<Text> }

pub InviterIndexes is store.Indexes<Text, Text> {
  fn add_keys(edit self, _id: Text, inviter_id: Text) { @inviter.add(inviter_id) }
}

pub State is store.Tables

pub const database = saved_state.Database<State>.new()

// Users sign in with an email address that they've shown is theirs. Their session is in a cookie.
pub const store_options: saved_state.Options = saved_state.Options {
  members: members.Options {
    token_transport: :cookie,
    names: :confirmed_emails,
    // So that an admin who leaves can be removed by another. Any admin can then demote or disable
    // the rest, so say that in your README.
    top_role: Role.admin.rank(),
  },
}

pub State is saved_state.Stored {
  keeps_members = true
  keeps_jobs = true
  staff_role = Role.editor.rank()  // The lowest rank for an export that takes `Staff`.

  // This runs after every change, whichever mutation, job or sign-up made it. If a rule is broken,
  // nothing is saved. Both `guard_rule` and `keeps_rule` check a rule in that way. `keeps_rule` and
  // its `proved require` also prove that no change can break it, so use those wherever you can.
  fn rules(before: State, after: State, edit tx: saved_state.Tx) {
    // A new table won't compile until it's listed here, as a reminder to give it rules.
    State { names: _, inviters: _, house_rules: _, puzzles: _, openings: _, issues: _ } = after

    check_names(before, after, edit tx)
    check_invitations(before, after, edit tx)
    check_puzzles(before, after, edit tx)
    check_openings(before, after, edit tx)
    check_issues(before, after, edit tx)

    // This rule stays here, since Stet only leaves the others' `proved require` lines to each
    // mutation if this function has one too.
    kept_house_rules = tx.keeps_rule(
      "only an editor can change the house rules",
      is_by_editor(tx) or after.house_rules == before.house_rules,
    )
    proved require kept_house_rules
  }

  // This runs after every change too, and on all the rows when a release that changes it starts.
  fn invariants(before: State, after: State, edit checks: saved_state.Checks) {
    check_shapes(before, after, edit checks)
  }
}

fn is_by_editor(tx: saved_state.Tx) -> Bool { tx.role >= Role.editor.rank() }

// The rules have to see everyone's puzzles. A claim in main.stet stops other code from using this.
fn contents(row: Private<Puzzle>?) -> Puzzle? {
  stored = try row
  stored.read(private_rows.read_as(stored.owner))
}

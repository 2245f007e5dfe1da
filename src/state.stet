// What the server saves, and the rules that it follows. Rows are held in memory, and each change is
// synced to a log on disk before the reply is sent.
import server/members
import server/private_rows { Private }
import server/saved_state
import server/store
import ../share/house_rules { HouseRules, usual_rules }
import ./puzzle { Puzzle }
import ./roles { Role }

// A form shows the message that follows each `where`.
pub type UserName = Text
  where not it.is_blank() and it.char_count() <= 100, "Enter a name of up to 100 characters."

pub type State {
  // By user id. Show these to others, and not email addresses.
  pub names: store.Table<Text, UserName> = store.Table(),

  // By id. A row's owner is the puzzle's author.
  pub puzzles: store.Table<Text, Private<Puzzle>, store.InMemory, PuzzleIndexes> = store.Table(),
  pub house_rules: HouseRules = usual_rules,
}

pub data PuzzleIndexes { author: store.Index<Text> }

pub PuzzleIndexes is store.Indexes<Text, Private<Puzzle>> {
  fn add_keys(edit self, _id: Text, stored: Private<Puzzle>) { @author.add(stored.owner) }
}

pub State is store.Tables

pub const database = saved_state.Database<State>.new()

// Users sign in with an email address that they've shown is theirs. Their session is in a cookie.
pub const store_options: saved_state.Options = saved_state.Options {
  members: members.Options {
    token_transport: :cookie,
    names: :confirmed_emails,
    // So that an admin who leaves can be removed by another. Any admin can then demote or disable
    // the rest, so say that in your README.
    top_role: Role.admin.rank(),
  },
}

pub State is saved_state.Stored {
  keeps_members = true
  keeps_jobs = true
  staff_role = Role.editor.rank()  // The lowest rank for an export that takes `Staff`.

  // This runs after every change, whichever mutation, job or sign-up made it. If a rule is broken,
  // nothing is saved.
  fn rules(before: State, after: State, edit tx: saved_state.Tx) {
    State { names, puzzles, house_rules: _ } = after

    only_own_name = names.all_changes(before.names, (member_id, _, _) => member_id == tx.user_id)
    tx.guard_rule(
      "only an editor can set someone else's name",
      only_own_name or tx.role >= Role.editor.rank(),
    )

    is_own = puzzles.all_new_values(before.puzzles, row => row.owner, id => id == tx.user_id)
    tx.guard_rule("nobody can put a puzzle in someone else's name", is_own)
  }
}

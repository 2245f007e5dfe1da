// What the server saves, and the rules that it follows. Rows are held in memory, and each change is
// synced to a log on disk before the reply is sent.
import server/members
import server/private_rows { Private }
import server/saved_state
import server/store
import ../share/house_rules { HouseRules, usual_rules }
import ../share/shape { shape_of }
import ./issue { Issue }
import ./puzzle { Puzzle, Version }
import ./roles { Role }
import ./changes
import ./quota

// A form shows the message that follows each `where`.
pub type UserName = Text
  where not it.is_blank() and it.char_count() <= 100, "Enter a name of up to 100 characters."

pub type State {
  // By user id. Show these to others. Only editors may be shown email addresses.
  pub names: store.Table<Text, UserName> = store.Table(),

  // By id. A row's owner is the puzzle's author.
  pub puzzles: store.Table<Text, Private<Puzzle>, store.InMemory, PuzzleIndexes> = store.Table(),
  pub house_rules: HouseRules = usual_rules,

  // By puzzle id and editor's id. It's the version that they first opened, or last looked at again.
  pub openings: store.Table<(Text, Text), Version> = store.Table(),

  // By id. Only editors may be shown these.
  pub issues: store.Table<Text, Issue, store.InMemory, IssueIndexes> = store.Table(),

  // By user id, the id of whoever invited them last. They may have joined since.
  pub inviters: store.Table<Text, Text, store.InMemory, InviterIndexes> = store.Table(),
}

pub data PuzzleIndexes {
  author: store.Index<Text>,
  status: store.Index<Text>,
  waiting_author: store.Index<Text>,
  unaccepted_author: store.Index<Text>,
}

pub PuzzleIndexes is store.Indexes<Text, Private<Puzzle>> {
  fn add_keys(edit self, _id: Text, stored: Private<Puzzle>) {
    @author.add(stored.owner)
    status = stored.read_for_index(@status).status
    @status.add(status.name)
    if status is :waiting { @waiting_author.add(stored.owner) }
    if status is not :accepted { @unaccepted_author.add(stored.owner) }
  }
}

pub data IssueIndexes { number: store.Index<Int>, shape: store.Index<Text> }

pub IssueIndexes is store.Indexes<Text, Issue> {
  fn add_keys(edit self, _id: Text, saved: Issue) {
    claim every number: Int {
      @number.has(number) == (old @number.has(number) or number == saved.number)
    }

    claim every shape: Text {
      @shape.has(shape) == (old @shape.has(shape) or saved.has_shape(shape))
    }

    @number.add_unique(saved.number)
    spec numbered = @number
    for at, feature in saved.features {
      invariant identical(@number, numbered)
      invariant every shape: Text {
        @shape.has(shape)
          == (old @shape.has(shape) or any done in saved.features[..at] { done.shape == shape })
      }

      @shape.add_unique(feature.shape)
    }
  }
}

pub data InviterIndexes { inviter: store.Index<Text> }

pub InviterIndexes is store.Indexes<Text, Text> {
  fn add_keys(edit self, _id: Text, inviter_id: Text) { @inviter.add(inviter_id) }
}

pub State is store.Tables

pub const database = saved_state.Database<State>.new()

// Users sign in with an email address that they've shown is theirs. Their session is in a cookie.
pub const store_options: saved_state.Options = saved_state.Options {
  members: members.Options {
    token_transport: :cookie,
    names: :confirmed_emails,
    // So that an admin who leaves can be removed by another. Any admin can then demote or disable
    // the rest, so say that in your README.
    top_role: Role.admin.rank(),
  },
}

pub State is saved_state.Stored {
  keeps_members = true
  keeps_jobs = true
  staff_role = Role.editor.rank()  // The lowest rank for an export that takes `Staff`.

  // This runs after every change, whichever mutation, job or sign-up made it. If a rule is broken,
  // nothing is saved.
  fn rules(before: State, after: State, edit tx: saved_state.Tx) {
    State { names, puzzles, house_rules: new_rules, openings, issues, inviters } = after
    is_editor = tx.role >= Role.editor.rank()

    only_own_name = names.all_changes(before.names, (member_id, _, _) => member_id == tx.user_id)
    tx.guard_rule("only an editor can set someone else's name", only_own_name or is_editor)

    // An editor names the people whom they invite, who haven't joined until they choose a password.
    spares_members = names.all_changes(before.names, (member_id, _, _) => {
      member_id == tx.user_id or tx.members.get(member_id)?.invited != false
    })

    tx.guard_rule("once someone has joined, only they can change their name", spares_members)

    // Otherwise they could put it in the name of someone who's staying.
    are_own_invitations = inviters.all_new_values(before.inviters, id => id, id => id == tx.user_id)
    tx.guard_rule("an invitation is saved as its sender's", are_own_invitations)

    kept_house_rules = tx.keeps_rule(
      "only an editor can change the house rules",
      is_editor or new_rules == before.house_rules,
    )
    proved require kept_house_rules

    is_theirs_to_do = puzzles.all_changes(before.puzzles, (_, old_row, new_row) => {
      (was, now) = (contents(old_row), contents(new_row))
      is_author = (old_row?.owner else new_row?.owner) == tx.user_id
      keeps_author = old_row is none or new_row is none or old_row?.owner == new_row?.owner
      keeps_author
        and ((is_author and changes.is_authors_work(was, now))
          or (is_editor and changes.is_decision(was, now, tx.user_id, before.house_rules)))
    })

    kept_roles =
      tx.keeps_rule("only its author changes a puzzle, and only an editor decides", is_theirs_to_do)
    proved require kept_roles

    are_solvable = puzzles.all_changes(before.puzzles, (_, _, new_row) => {
      changes.accepts_only_solvable(contents(new_row), before.house_rules)
    })

    kept_solvable = tx.keeps_rule("a puzzle is accepted only if it can be solved", are_solvable)
    proved require kept_solvable

    are_counted = puzzles.all_changes(before.puzzles, (_, old_row, new_row) => {
      changes.counts_revisions(contents(old_row), contents(new_row))
    })

    kept_revisions = tx.keeps_rule("a new design gets a new revision", are_counted)
    proved require kept_revisions

    are_own_looks = openings.all_changes(before.openings, (key, _, new_look) => {
      if new_look is none { not puzzles.has(key.0) } else { key.1 == tx.user_id }
    })

    kept_looks = tx.keeps_rule(
      "an opening is its editor's own, and lasts as long as its puzzle",
      are_own_looks,
    )
    proved require kept_looks

    are_as_opened = puzzles.all_changes(before.puzzles, (id, old_row, new_row) => {
      opened = before.openings.get((id, tx.user_id))
      changes.decides_as_opened(contents(old_row), contents(new_row), opened, before.house_rules)
    })

    kept_as_opened =
      tx.keeps_rule("an editor decides only on the version that they opened", are_as_opened)
    proved require kept_as_opened

    are_within_quota = puzzles.all_changes(before.puzzles, (_, old_row, new_row) => {
      stored = new_row else return true
      quota.is_kept(after, stored.owner, contents(old_row)?.status, contents(new_row)?.status)
    })

    kept_quota = tx.keeps_rule("nobody gets past a limit on their puzzles", are_within_quota)
    proved require kept_quota

    were_open = puzzles.all_old_rows(before.puzzles, row => contents(row)?.status != :accepted)
    kept_accepted = tx.keeps_rule("an accepted puzzle never changes", were_open)
    proved require kept_accepted

    are_untouched = issues.all_changes(before.issues, (_, _, _) => false)
    kept_issues = tx.keeps_rule("only an editor can change an issue", is_editor or are_untouched)
    proved require kept_issues

    are_accepted = issues.all_changes(before.issues, (_, old_issue, new_issue) => {
      changed = new_issue else return true
      changed.features.all(feature => {
        old_issue?.features.has(feature) == true
          or changes.is_accepted_copy(feature, contents(puzzles.get(feature.puzzle_id)))
      })
    })

    kept_copies = tx.keeps_rule("only an accepted puzzle goes in an issue", are_accepted)
    proved require kept_copies

    were_unprinted = issues.all_old_rows(before.issues, saved => not saved.is_printed())
    kept_printed = tx.keeps_rule("an issue that has gone to press never changes", were_unprinted)
    proved require kept_printed

    // No picture is in the issues twice. As it runs, the index of shapes also refuses a second
    // issue that has one.
    if not tx.skips_proof {
      proved require if before.has_no_repeats() { after.has_no_repeats() }
    }
  }

  // This runs after every change too, and on all the rows when a release that changes it starts.
  fn invariants(before: State, after: State, edit checks: saved_state.Checks) {
    have_own_shapes = after.issues.all_new_values(
      before.issues,
      saved => saved.features,
      features => {
        features.all(feature => feature.shape == shape_of(feature.design.picture))
      },
    )

    checks.guard_rule("a puzzle in an issue has its picture's shape", have_own_shapes)
  }
}

// The rules have to see everyone's puzzles. A claim in main.stet stops other code from using this.
fn contents(row: Private<Puzzle>?) -> Puzzle? {
  stored = try row
  stored.read(private_rows.read_as(stored.owner))
}

// ## What the proofs go by

pub spec fn State.has_shape(self, shape: Text) -> Bool {
  any id: Text { @issues.row(id) is some(saved) and saved.has_shape(shape) }
}

spec fn repeats_no_shape(saved: Issue) -> Bool {
  every at, feature in saved.features {
    every other_at, other in saved.features { at == other_at or feature.shape != other.shape }
  }
}

spec fn share_no_shape(one: Issue, other: Issue) -> Bool {
  every feature in one.features {
    every other_feature in other.features { feature.shape != other_feature.shape }
  }
}

spec fn State.has_no_repeats(self) -> Bool {
  (every id: Text {
    if @issues.row(id) is some(saved) { repeats_no_shape(saved) }
  })
    and (every id: Text, other_id: Text {
      if id != other_id and @issues.row(id) is some(one) and @issues.row(other_id) is some(other) {
        share_no_shape(one, other)
      }
    })
}

pub proof fn a_new_desk_has_no_repeats() { claim State {}.has_no_repeats() }

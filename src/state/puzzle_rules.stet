// How a saved puzzle may change. `was` is none for a puzzle that's being added, and `now` is none
// for one that's being deleted.
part of state

fn check_puzzles(before: State, after: State, edit tx: saved_state.Tx) {
  is_theirs_to_do = after.puzzles.all_changes(before.puzzles, (_, old_row, new_row) => {
    (was, now) = (contents(old_row), contents(new_row))
    is_author = (old_row?.owner else new_row?.owner) == tx.user_id
    keeps_author = old_row is none or new_row is none or old_row?.owner == new_row?.owner
    keeps_author
      and ((is_author and is_authors_work(was, now))
        or (is_by_editor(tx) and is_decision(was, now, tx.user_id, before.house_rules)))
  })

  kept_roles =
    tx.keeps_rule("only its author changes a puzzle, and only an editor decides", is_theirs_to_do)
  proved require kept_roles

  are_solvable = after.puzzles.all_changes(before.puzzles, (_, _, new_row) => {
    accepts_only_solvable(contents(new_row), before.house_rules)
  })

  kept_solvable = tx.keeps_rule("a puzzle is accepted only if it can be solved", are_solvable)
  proved require kept_solvable

  are_counted = after.puzzles.all_changes(before.puzzles, (_, old_row, new_row) => {
    counts_revisions(contents(old_row), contents(new_row))
  })

  kept_revisions = tx.keeps_rule("a new design gets a new revision", are_counted)
  proved require kept_revisions

  are_within_quota = after.puzzles.all_changes(before.puzzles, (_, old_row, new_row) => {
    stored = new_row else return true
    quota.is_kept(after, stored.owner, contents(old_row)?.status, contents(new_row)?.status)
  })

  kept_quota = tx.keeps_rule("nobody gets past a limit on their puzzles", are_within_quota)
  proved require kept_quota

  were_open = after.puzzles.all_old_rows(before.puzzles, row => contents(row)?.status != :accepted)
  kept_accepted = tx.keeps_rule("an accepted puzzle never changes", were_open)
  proved require kept_accepted
}

// An author may do anything but decide, or rework a puzzle where editors see it as sent back.
fn is_authors_work(was: Puzzle?, now: Puzzle?) -> Bool {
  changed = now else return true
  changed.decision == was?.decision and (changed.status is :draft | :waiting or now == was)
}

// A decision answers a waiting puzzle, under the rules in force, and leaves the rest of it alone.
fn is_decision(was: Puzzle?, now: Puzzle?, editor_id: Str, rules: HouseRules) -> Bool {
  (some(waiting), some(decided)) = (was, now) else return false
  decision = decided.decision else return false
  waiting.status is :waiting
    and decided.status is :accepted | :returned
    and decision.editor_id == editor_id
    and decision.rules == rules
    and decided == Puzzle { ..waiting, status: decided.status, decision }
}

fn accepts_only_solvable(now: Puzzle?, rules: HouseRules) -> Bool {
  claim result
    == if now is some(saved) and saved.status is :accepted {
      can_be_settled(Clues.of(saved.design.picture), rules)
    }

  changed = now else return true
  changed.status is not :accepted or is_solvable(changed.design.picture, rules)
}

// An editor's screen goes by the revision to tell that a design has changed.
fn counts_revisions(was: Puzzle?, now: Puzzle?) -> Bool {
  (some(earlier), some(later)) = (was, now) else return true
  later.revision > earlier.revision
    or (later.revision == earlier.revision and later.design == earlier.design)
}

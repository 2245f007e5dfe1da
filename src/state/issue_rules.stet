// Who may change an issue, and what may be in one.
part of state

fn check_issues(before: State, after: State, edit tx: saved_state.Tx) {
  are_untouched = after.issues.all_changes(before.issues, (_, _, _) => false)
  kept_issues =
    tx.keeps_rule("only an editor can change an issue", is_by_editor(tx) or are_untouched)
  proved require kept_issues

  are_accepted = after.issues.all_changes(before.issues, (_, old_issue, new_issue) => {
    changed = new_issue else return true
    changed.features.all(feature => {
      old_issue?.features.has(feature) == true
        or is_accepted_copy(feature, contents(after.puzzles.get(feature.puzzle_id)))
    })
  })

  kept_copies = tx.keeps_rule("only an accepted puzzle goes in an issue", are_accepted)
  proved require kept_copies

  were_unprinted = after.issues.all_old_rows(before.issues, saved => not saved.is_printed())
  kept_printed = tx.keeps_rule("an issue that has gone to press never changes", were_unprinted)
  proved require kept_printed

  // No picture is in the issues twice. As it runs, the index of shapes also refuses a second
  // issue that has one.
  if not tx.skips_proof {
    proved require if before.has_no_repeats() { after.has_no_repeats() }
  }
}

fn is_accepted_copy(feature: Feature, original: Puzzle?) -> Bool {
  original is some(saved) and saved.status is :accepted and saved.design == feature.design
}

fn check_shapes(before: State, after: State, edit checks: saved_state.Checks) {
  have_own_shapes = after.issues.all_new_values(
    before.issues,
    saved => saved.features,
    features => {
      features.all(feature => feature.shape == shape_of(feature.design.picture))
    },
  )

  // This is only guarded. It's for the rows that another release saved too, which no proof covers.
  checks.guard_rule("a puzzle in an issue has its picture's shape", have_own_shapes)
}

// ## What the proofs go by

pub spec fn State.has_shape(self, shape: Text) -> Bool {
  any id: Text { @issues.row(id) is some(saved) and saved.has_shape(shape) }
}

spec fn repeats_no_shape(saved: Issue) -> Bool {
  every at, feature in saved.features {
    every other_at, other in saved.features { at == other_at or feature.shape != other.shape }
  }
}

spec fn share_no_shape(one: Issue, other: Issue) -> Bool {
  every feature in one.features {
    every other_feature in other.features { feature.shape != other_feature.shape }
  }
}

spec fn State.has_no_repeats(self) -> Bool {
  (every id: Text {
    if @issues.row(id) is some(saved) { repeats_no_shape(saved) }
  })
    and (every id: Text, other_id: Text {
      if id != other_id and @issues.row(id) is some(one) and @issues.row(other_id) is some(other) {
        share_no_shape(one, other)
      }
    })
}

pub proof fn a_new_desk_has_no_repeats() { claim State {}.has_no_repeats() }

// Whose an opening is, and how it limits that editor's decisions.
part of state

fn check_openings(before: State, after: State, edit tx: saved_state.Tx) {
  are_own_looks = after.openings.all_changes(before.openings, (key, _, new_look) => {
    if new_look is none { not after.puzzles.has(key.0) } else { key.1 == tx.user_id }
  })

  kept_looks =
    tx.keeps_rule("an opening is its editor's own, and lasts as long as its puzzle", are_own_looks)
  proved require kept_looks

  are_as_opened = after.puzzles.all_changes(before.puzzles, (id, old_row, new_row) => {
    opened = before.openings.get((id, tx.user_id))
    decides_as_opened(contents(old_row), contents(new_row), opened, before.house_rules)
  })

  kept_as_opened =
    tx.keeps_rule("an editor decides only on the version that they opened", are_as_opened)
  proved require kept_as_opened
}

// `opened` is the version that whoever is making the change has opened, if any.
fn decides_as_opened(was: Puzzle?, now: Puzzle?, opened: Version?, rules: HouseRules) -> Bool {
  (some(earlier), some(later), some(seen)) = (was, now, opened) else return true
  is_decided = earlier.status is :waiting and later.status is :accepted | :returned
  not is_decided or seen == Version { revision: earlier.revision, rules }
}

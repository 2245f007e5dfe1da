// How a saved puzzle may change, for `State.rules`. `was` is none for a puzzle that's being added,
// and `now` is none for one that's being deleted.
import ../share/clues { Clues }
import ../share/grading { is_solvable }
import ../share/house_rules { HouseRules }
import ../share/rulebook { can_be_settled }
import ./issue { Feature }
import ./puzzle { Puzzle, Version }

// An author may do anything but decide, or rework a puzzle where editors see it as sent back.
pub fn is_authors_work(was: Puzzle?, now: Puzzle?) -> Bool {
  changed = now else return true
  changed.decision == was?.decision and (changed.status is :draft | :waiting or now == was)
}

// A decision answers a waiting puzzle, under the rules in force, and leaves the rest of it alone.
pub fn is_decision(was: Puzzle?, now: Puzzle?, editor_id: Str, rules: HouseRules) -> Bool {
  (some(waiting), some(decided)) = (was, now) else return false
  decision = decided.decision else return false
  waiting.status is :waiting
    and decided.status is :accepted | :returned
    and decision.editor_id == editor_id
    and decision.rules == rules
    and decided == Puzzle { ..waiting, status: decided.status, decision }
}

// `opened` is the version that whoever is making the change has opened, if any.
pub fn decides_as_opened(was: Puzzle?, now: Puzzle?, opened: Version?, rules: HouseRules) -> Bool {
  (some(earlier), some(later), some(seen)) = (was, now, opened) else return true
  is_decided = earlier.status is :waiting and later.status is :accepted | :returned
  not is_decided or seen == Version { revision: earlier.revision, rules }
}

pub fn accepts_only_solvable(now: Puzzle?, rules: HouseRules) -> Bool {
  claim result
    == if now is some(saved) and saved.status is :accepted {
      can_be_settled(Clues.of(saved.design.picture), rules)
    }

  changed = now else return true
  changed.status is not :accepted or is_solvable(changed.design.picture, rules)
}

// An editor's screen goes by the revision to tell that a design has changed.
pub fn counts_revisions(was: Puzzle?, now: Puzzle?) -> Bool {
  (some(earlier), some(later)) = (was, now) else return true
  later.revision > earlier.revision
    or (later.revision == earlier.revision and later.design == earlier.design)
}

pub fn is_accepted_copy(feature: Feature, original: Puzzle?) -> Bool {
  original is some(saved) and saved.status is :accepted and saved.design == feature.design
}

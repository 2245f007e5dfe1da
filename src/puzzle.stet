// A puzzle as it's saved, and what can happen to it. access.stet says who may do each thing.
import calls
import json { Json }
import ../share/grading { Grade, is_solvable }
import ../share/house_rules { HouseRules }
import ../share/picture { Picture }

pub type Title = Text
  where not it.is_blank() and it.char_count() <= 60, "Enter a title of up to 60 characters."

pub type Note = Text where it.char_count() <= 1_000, "Keep the note to 1,000 characters."

// The part of a puzzle that its author makes.
pub data Design { title: Title, picture: Picture }

pub type Status = draft | waiting | returned | accepted

// An editor's acceptance or return of a puzzle, with the house rules as they were then.
pub data Decision { editor_id: Text, at: Moment, note: Note, rules: HouseRules }

// Stands for all that an editor saw when they opened a puzzle: its design, its steps and its score.
pub data Version { revision: Int, rules: HouseRules }
pub Version is Json

pub data Puzzle {
  design: Design,
  revision: Int = 1,  // This goes up whenever the design changes.
  status: Status = :draft,
  edited_at: Moment,
  sent_at: Moment? = none,
  decision: Decision? = none,  // Only the latest is kept.
}

pub fn Puzzle.new(design: Design, now: Moment) -> Puzzle {
  check_is_drawn(design)
  Puzzle { design, edited_at: now }
}

pub fn Puzzle.revise(edit self, design: Design, now: Moment) {
  // It keeps its note, and a waiting one keeps its place in the queue. One that was sent back
  // becomes a draft. Saving it as it was isn't a change.
  claim succeeds == any row in design.picture.rows { row.has(true) }
  claim self
    == if fails or design == old @design {
      old self
    } else if old @status is :returned {
      Puzzle {
        ..old self,
        design,
        revision: @revision,
        edited_at: now,
        status: :draft,
        sent_at: none,
      }
    } else {
      Puzzle { ..old self, design, revision: @revision, edited_at: now }
    }

  check_is_drawn(design)
  if design == @design { return }
  @design = design
  @revision += 1
  @edited_at = now
  if @status is :returned { @withdraw() }
}

fn check_is_drawn(design: Design) {
  if design.picture.is_blank() {
    fail calls.invalid("Fill at least one square before you save.")
  }
}

pub fn Puzzle.send(edit self, now: Moment) {
  // It joins the back of the queue, unless it's there already, and keeps its note.
  claim self
    == if old @status is :waiting {
      old self
    } else {
      Puzzle { ..old self, status: :waiting, sent_at: now }
    }

  if @status is :waiting { return }
  @status = :waiting
  @sent_at = now
}

pub fn Puzzle.withdraw(edit self) {
  claim self == Puzzle { ..old self, status: :draft, sent_at: none }

  @status = :draft
  @sent_at = none
}

pub fn Puzzle.accept(edit self, opened: Version, decision: Decision) {
  claim succeeds
    == (old @status is :waiting
      and opened.revision == old @revision
      and opened.rules == decision.rules
      and is_solvable(old @design.picture, decision.rules))
  claim if succeeds { self == Puzzle { ..old self, status: :accepted, decision } }

  @check_can_decide(opened, decision.rules)
  if not is_solvable(@design.picture, decision.rules) {
    fail calls.invalid(
      "This can't be accepted, since the allowed deductions don't settle every square."
    )
  }

  @decision = decision
  @status = :accepted
}

pub fn Puzzle.send_back(edit self, opened: Version, decision: Decision) {
  claim succeeds
    == (old @status is :waiting
      and opened.revision == old @revision
      and opened.rules == decision.rules
      and not decision.note.is_blank())
  claim if succeeds { self == Puzzle { ..old self, status: :returned, decision } }

  @check_can_decide(opened, decision.rules)
  if decision.note.is_blank() {
    fail calls.invalid("Tell its author why you're sending it back.", field: "note")
  }

  @decision = decision
  @status = :returned
}

pub fn Puzzle.check_can_decide(self, opened: Version, rules: HouseRules) {
  match @status {
    :waiting => {}
    :draft => fail calls.invalid("This puzzle hasn't been sent to the desk.")
    :returned => fail calls.invalid("This puzzle has already been sent back.")
    :accepted => fail calls.invalid("This puzzle has already been accepted.")
  }

  if opened.revision != @revision {
    fail calls.invalid("Its author has changed this puzzle since you opened it.")
  }

  if opened.rules != rules {
    fail calls.invalid("The house rules have changed since you opened this puzzle.")
  }
}

// An accepted puzzle keeps the grade that it was accepted with.
pub fn Puzzle.rules_that_apply(self, current: HouseRules) -> HouseRules {
  claim @is_graded_by(result, current)

  if @status is :accepted and @decision is some(decision) { decision.rules } else { current }
}

pub fn Puzzle.version(self, current: HouseRules) -> Version {
  Version { revision: @revision, rules: @rules_that_apply(current) }
}

pub fn Puzzle.grade(self, current: HouseRules) -> Grade {
  claim @has_grade(result, current)

  grading.grade(@design.picture, @rules_that_apply(current))
}

// ## What the proofs go by

// Today's rules grade every puzzle but an accepted one, which has those of its acceptance.
pub spec fn Puzzle.is_graded_by(self, rules: HouseRules, current: HouseRules) -> Bool {
  if @status is not :accepted { return rules == current }
  if @decision is some(acceptance) { rules == acceptance.rules }
}

pub spec fn Puzzle.has_grade(self, shown: Grade, current: HouseRules) -> Bool {
  any rules: HouseRules {
    @is_graded_by(rules, current) and shown == grading.grade(@design.picture, rules)
  }
}

// A puzzle as it's saved, and what can happen to it. access.stet says who may do each thing.
import calls
import ../share/picture { Picture }

pub type Title = Text
  where not it.is_blank() and it.char_count() <= 60, "Enter a title of up to 60 characters."

// The part of a puzzle that its author makes.
pub data Design { title: Title, picture: Picture }

pub type Status = draft | waiting | returned | accepted

pub data Puzzle {
  design: Design,
  revision: Int = 1,  // This goes up whenever the design changes.
  status: Status = :draft,
  edited_at: Moment,
  sent_at: Moment? = none,
}

pub fn Puzzle.new(design: Design, now: Moment) -> Puzzle {
  check_is_drawn(design)
  Puzzle { design, edited_at: now }
}

pub fn Puzzle.revise(edit self, design: Design, now: Moment) {
  check_is_drawn(design)
  if design == @design { return }
  @design = design
  @revision += 1
  @edited_at = now
}

fn check_is_drawn(design: Design) {
  if design.picture.is_blank() {
    fail calls.invalid("Fill at least one square before you save.")
  }
}

pub fn Puzzle.send(edit self, now: Moment) {
  if @status is :waiting { return }
  @status = :waiting
  @sent_at = now
}

pub fn Puzzle.withdraw(edit self) {
  @status = :draft
  @sent_at = none
}

// A puzzle as it's saved.
import ../share/picture { Picture }

pub type Title = Text
  where not it.is_blank() and it.char_count() <= 60, "Enter a title of up to 60 characters."

// The part of a puzzle that its author makes.
pub data Design { title: Title, picture: Picture }

pub data Puzzle { design: Design, edited_at: Moment }

pub fn Puzzle.new(design: Design, now: Moment) -> Puzzle { Puzzle { design, edited_at: now } }

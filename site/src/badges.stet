// Small marks that say what a puzzle looks like, where it stands and how hard it is.
import ../../share/grading { Grade }
import ../../share/house_rules { Stars, max_stars }
import ../../share/picture { Picture }
import ../../src/placings { Place }
import ../../src/puzzle { Status }

pub view Thumbnail(picture: Picture) {
  <svg class="thumbnail" viewBox="0 0 {picture.width} {picture.height}" aria-hidden="true">
    for y, row in picture.rows key y {
      for x, is_filled in row key x {
        if is_filled { <rect x={x} y={y} width="1" height="1"/> }
      }
    }
  </svg>
}

pub table status_label(status: Status) -> Str {
  :draft    => "Draft"
  :waiting  => "Waiting"
  :returned => "Sent back"
  :accepted => "Accepted"
}

pub view StatusBadge(status: Status) {
  <span
    class="badge"
    class.primary={status is :waiting}
    class.warning={status is :returned}
    class.success={status is :accepted}
  >
    {status_label(status)}
  </span>
}

pub view PrintedLine(place: Place) {
  <p class="printed">"Printed in issue {place.issue}, no. {place.number}"</p>
}

pub view PressBadge(is_printed: Bool) {
  <span class="badge" class.success={is_printed}>
    if is_printed { "Gone to press" } else { "Being made up" }
  </span>
}

table level(stars: Stars) -> Str {
  1    => "Gentle"
  2    => "Easy"
  3    => "Moderate"
  4    => "Hard"
  else => "Fiendish"
}

pub view Rating(stars: Stars) {
  <span class="rating"><StarRow stars={stars}/>" {level(stars)}"</span>
}

// These take the color of the text around them, unless they're in a Rating.
pub view StarRow(stars: Stars) {
  <span class="stars" role="img" aria-label="{stars} of {max_stars} stars">
    {"★".repeat(stars)}<span class="unearned">{"☆".repeat(max_stars - stars)}</span>
  </span>
}

pub view GradeLine(grade: Grade) {
  match grade {
    :solved(score, stars) => <span>
      <Rating stars={stars}/><span class="muted">" · {score} pts"</span>
    </span>
    :stuck(open_count) => <span class="danger">
      "Stuck, {open_count.with_noun("square", "squares")} open"
    </span>
  }
}

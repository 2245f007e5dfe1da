// Where a picture is in the issues.
import ../share/picture { Picture }
import ../share/shape { shape_of }
import ./access { Found }
import ./issue { Issue }
import ./state { State }

pub data Place { issue: Int, number: Int }

// The puzzle that has a picture in the issues, which may be turned, and may be anyone's.
pub data Placing { place: Place, puzzle_id: Text, is_printed: Bool }

// Only an editor may be told what these two return.
pub fn is_unused(db: State, picture: Picture) -> Bool {
  db.issues.count_by(it => it.shape, shape_of(picture)) == 0
}

pub fn of_picture(db: State, picture: Picture) -> Placing? {
  claim (result is none) == not db.has_shape(shape_of(picture))
  claim if result is some(placing) {
    any id: Text {
      db.issues.row(id) is some(holder) and is_in(holder, placing, shape_of(picture))
    }
  }

  shape = shape_of(picture)
  (_, holder) = try db.issues.find(it => it.shape, shape)
  at = holder.features.find_where(feature => feature.shape == shape)
    else panic("the index has only an issue's own shapes")
  Placing {
    place: Place { issue: holder.number, number: at + 1 },
    puzzle_id: holder.features[at].puzzle_id,
    is_printed: holder.is_printed(),
  }
}

// This is all that an author may learn about the issues.
pub fn where_printed(db: State, found: Found) -> Place? {
  claim if result is some(place) {
    any id: Text {
      db.issues.row(id) is some(holder)
        and is_in(
          holder,
          Placing { place, puzzle_id: found.id, is_printed: true },
          shape_of(found.puzzle.design.picture),
        )
    }
  }

  if found.puzzle.status is not :accepted { return none }
  placing = try of_picture(db, found.puzzle.design.picture)
  if placing.is_printed and placing.puzzle_id == found.id { placing.place } else { none }
}

// ## What the proofs go by

spec fn is_in(holder: Issue, placing: Placing, shape: Text) -> Bool {
  feature = holder.features.get(placing.place.number - 1) else return false
  holder.number == placing.place.issue
    and (feature.puzzle_id, feature.shape) == (placing.puzzle_id, shape)
    and placing.is_printed == (holder.imprints is not none)
}

// Spares the solver from working out a line's overlaps again at each step. They take most of its
// time, and a step leaves most lines as they were.
import ./deductions { Deduction }
import ./extremes { can_fit }
import ./line { Square, are_forced }

// The key is a line's clue and its squares.
pub type Findings { overlaps: Map<(List<Size>, List<Square>), List<Size>> }
  claim every key, positions in @overlaps { are_settled_by(:overlap, key.0, key.1, positions) }

pub fn Findings.new() -> Findings { Findings { overlaps: Map() } }

pub fn Findings.settled_by(
  edit self,
  deduction: Deduction,
  clue: [Size],
  line: [Square],
) -> List<Size> {
  claim are_settled_by(deduction, clue, line, result)

  if deduction is not :overlap { return deduction.settles(clue, line) }
  key: (List<Size>, List<Square>) = (copy clue, copy line)
  if @overlaps.get(key) is some(known) { return known }
  positions = deduction.settles(clue, line)
  @overlaps[key] = positions
  positions
}

// This repeats what `settles` claims, since a proof knows that only of a call that it has seen
// return.
spec fn are_settled_by(
  deduction: Deduction,
  clue: [Size],
  line: [Square],
  positions: [Size],
) -> Bool {
  positions == deduction.settles(clue, line)
    and are_forced(clue, line, positions, deduction.mark)
    and if can_fit(clue, line) { deduction.finds_just(clue, line, positions) }
}

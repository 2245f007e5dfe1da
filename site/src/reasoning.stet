// Shows why a deduction works, on the one line that it's about.
import ../../share/deductions { Deduction }
import ../../share/extremes
import ../../share/line { Square }

pub table principle(deduction: Deduction) -> Str {
  :finished_line => "Once all of a line's runs are filled, the rest of it is blank."
  :small_gap     => "A gap that's shorter than every run in the clue is blank."
  :overlap       => "A square is filled if the same run covers it at its earliest and at its latest."
}

// `before` is the line without the deduction's marks. A column is drawn on its side.
pub view Reasoning(deduction: Deduction, clue: [Size], before: [Square]) {
  live settled = deduction.settles(clue, before)
  live after =
    List.filled_by(before.size, at => if @settled.has(at) { deduction.mark } else { before[at] })

  <dl class="reasoning" style.--columns={before.size}>
    <dt>"Clue"</dt>
    <dd class="clue">
      if clue.is_empty() { "0" } else { {clue.map(length => "{length}").join(" ")} }
    </dd>
    <Strip label="Before" squares={before}/>
    if deduction is :overlap {
      if extremes.earliest(clue, before) is some(starts) {
        <Strip label="Earliest" squares={placed(clue, starts, before.size)}/>
      }
      if extremes.latest(clue, before) is some(starts) {
        <Strip label="Latest" squares={placed(clue, starts, before.size)}/>
      }
    }
    <Strip label="After" squares={@after} fresh={@settled}/>
  </dl>
}

fn placed(clue: [Size], starts: [Size], size: Size) -> List<Square> {
  var squares = List.filled(size, Square.open)
  for run, start in starts {
    for at in start..start + clue[run] { squares[at] = :filled }
  }

  squares
}

view Strip(label: Str, squares: [Square], fresh: [Size] = []) {
  <dt>{label}</dt>
  <dd>
    <div
      class="squares-row strip"
      role="img"
      aria-label={squares.map(square => Text(square.name)).join(" ")}
    >
      for at, square in squares key at {
        <div class="square is-{square.name}" class.fresh={fresh.has(Size(at))}></div>
      }
    </div>
  </dd>
}

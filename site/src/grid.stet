// A puzzle's grid, with its clues along the top and down the left.
import ../../share/board { Board, LineId }
import ../../share/clues { Clues }
import ../../share/picture { Picture }
import ../../share/solver { Step }

// The children are the squares. With `is_roomy`, the margins are as deep as any clue could need, so
// that the squares don't move while someone is drawing.
pub view ClueFrame(clues: Clues, active: LineId? = none, is_roomy: Bool = false, children: view()) {
  <div class="frame">
    <div
      class="puzzle"
      style.--columns={clues.columns.size}
      style.--rows={clues.rows.size}
      style.--left={margin(clues.rows, clues.columns.size, is_roomy)}
      style.--top={margin(clues.columns, clues.rows.size, is_roomy)}
    >
      <ol class="column-clues" aria-label="Column clues">
        for x, clue in clues.columns key x {
          <ClueText clue={clue} is_active={active == :column(x)}/>
        }
      </ol>
      <ol class="row-clues" aria-label="Row clues">
        for y, clue in clues.rows key y { <ClueText clue={clue} is_active={active == :row(y)}/> }
      </ol>
      children()
    </div>
  </div>
}

// Returns how many numbers a margin has room for.
fn margin(line_clues: [List<Size>], line_size: Int, is_roomy: Bool) -> Int {
  if is_roomy { return line_size.ceil_div(2) }
  max(1, line_clues.map(clue => clue.size).max() else 0)
}

view ClueText(clue: [Size], is_active: Bool) {
  <li class.active={is_active}>
    if clue.is_empty() { <span class="zero">"0"</span> }
    for run, length in clue key run { <span>"{length} "</span> }
  </li>
}

// The squares that `step` settled stand out. Those that are still open, but are filled in
// `intended`, get a dot.
pub view BoardGrid(board: Board, label: Str, step: Step? = none, intended: Picture? = none) {
  live fresh = step.map(it => it.positions.map(at => it.line.square(at))) else []

  <ClueFrame clues={board.clues} active={step?.line}>
    <div class="squares" role="img" aria-label={label}>
      for y, row in board.rows key y {
        <div class="squares-row">
          for x, square in row key x {
            <div
              class="square is-{square.name}"
              class.in-line={step?.line == :row(y) or step?.line == :column(x)}
              class.fresh={@fresh.has((Size(x), Size(y)))}
              class.unsettled={intended is not none and square is :open}
              class.intended={square is :open and intended?.is_filled(x, y) == true}
            ></div>
          }
        </div>
      }
    </div>
  </ClueFrame>
}

// Grids for the magazine's pages. They're drawings, so they shrink to fit their place, and print
// even where a browser leaves out backgrounds.
import ../../share/clues { Clues }
import ../../share/picture { Picture }

// The room that a square and a clue's number each take in a drawing.
const square = 10
const clue_step = 7

pub view EmptyGrid(clues: Clues) {
  live left = depth(clues.rows)
  live top = depth(clues.columns)
  live width = @left + clues.columns.size * square
  live height = @top + clues.rows.size * square

  <svg
    class="grid"
    viewBox="{-@left} {-@top} {@width} {@height}"
    preserveAspectRatio="xMidYMin"
    style.--height={@height}
  >
    for x, clue in clues.columns key x {
      <g class="column-clue">
        for at, length in numbers(clue) key at {
          <text x={x * square + square / 2} y={offset(clue, at)}>"{length} "</text>
        }
      </g>
    }
    for y, clue in clues.rows key y {
      <g class="row-clue">
        for at, length in numbers(clue) key at {
          <text x={offset(clue, at)} y={y * square + square / 2}>"{length} "</text>
        }
      </g>
    }
    <Ruling columns={clues.columns.size} rows={clues.rows.size} left={@left} top={@top}/>
  </svg>
}

// An empty line has the clue 0.
fn numbers(clue: [Size]) -> List<Size> {
  if clue.is_empty() { [0] } else { clue }
}

fn depth(line_clues: [List<Size>]) -> Int {
  (line_clues.map(clue => numbers(clue).size).max() else 1) * clue_step + 2
}

// Returns where a number's middle is. A clue ends at the grid's edge, which is at 0.
fn offset(clue: [Size], at: Int) -> Int { (at - numbers(clue).size) * clue_step + 2 }

pub view AnswerGrid(picture: Picture, label: Str) {
  live height = picture.height * square

  <svg
    class="grid answer"
    viewBox="0 0 {picture.width * square} {@height}"
    preserveAspectRatio="xMidYMin"
    style.--height={@height}
    role="img"
    aria-label={label}
  >
    for y, row in picture.rows key y {
      for x, is_filled in row key x {
        if is_filled {
          <rect x={x * square} y={y * square} width={square} height={square}/>
        }
      }
    }
    <Ruling columns={picture.width} rows={picture.height}/>
  </svg>
}

// The lines run on between the clues. Every fifth is heavier, and so are the edges.
view Ruling(columns: Int, rows: Int, left: Int = 0, top: Int = 0) {
  for x in 0..=columns {
    <line
      class="down"
      class.heavy={x % 5 == 0 or x == columns}
      x1={x * square}
      y1={-top}
      x2={x * square}
      y2={rows * square}
    />
  }
  for y in 0..=rows {
    <line
      class="across"
      class.heavy={y % 5 == 0 or y == rows}
      x1={-left}
      y1={y * square}
      x2={columns * square}
      y2={y * square}
    />
  }
}

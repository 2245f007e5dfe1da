// The grid that a contributor draws on, by clicking, by dragging, or with the arrow keys and Space.
import extra/data_table/cells { Cell }
import ../../share/board { Board }
import ../../share/picture { Picture }
import ./grid { ClueFrame }

// A drag fills squares if it began on a blank one, and otherwise clears them.
data Stroke { picture: Picture, is_filling: Bool, x: Int, y: Int }

// A quick drag skips squares, so this paints all those on the way.
fn Stroke.extend_to(edit self, x: Int, y: Int) {
  length = max((x - @x).abs(), (y - @y).abs())
  for step in 1..=length {
    (next_x, next_y) = (@x + (x - @x) * step / length, @y + (y - @y) * step / length)
    @picture = @picture.with_square(next_x, next_y, @is_filling)
  }

  (@x, @y) = (x, y)
}

// `board` is what the solver made of `picture`. A whole stroke is one `on.draw`, so it's graded
// once, and undone at once.
pub view Canvas(picture: Picture, board: Board, on.draw: Picture) {
  var stroke: Stroke? = none
  var held_pointers = Set<Int>()
  var cursor = Cell { line: 0, column: 0 }
  live shown = @stroke?.picture else picture
  live last = Cell { line: picture.height - 1, column: picture.width - 1 }
  live tab_stop = Cell {
    line: min(@cursor.line, @last.line),
    column: min(@cursor.column, @last.column),
  }

  fn begin_stroke(x: Int, y: Int) {
    is_filling = not picture.is_filled(x, y)
    @stroke = Stroke { picture: picture.with_square(x, y, is_filling), is_filling, x, y }
  }

  fn continue_stroke(pointer: PointerEvent) {
    x = (pointer.x / pointer.width * F64(picture.width)).floor().to_int() else return
    y = (pointer.y / pointer.height * F64(picture.height)).floor().to_int() else return
    if edit @stroke is some(current) { current.extend_to(x, y) }
  }

  // A second finger makes it a pinch, which zooms and doesn't draw.
  fn hold(pointer: PointerEvent) {
    if pointer.button == 0 { @held_pointers.add(pointer.id) }
    if @held_pointers.size > 1 { @stroke = none }
  }

  // Returns the stroke that this ends, if there was one.
  fn release(pointer: PointerEvent) -> Stroke? {
    @held_pointers.swap_remove(pointer.id)
    @stroke.take()
  }

  fn move_cursor(key: KeyEvent) {
    move = cells.move_for(key.key, key.ctrl or key.meta, false) else return
    key.prevent_default()
    next = @tab_stop.after(move, @last, 5)
    Window.focus("square-{next.column}-{next.line}")
  }

  <ClueFrame clues={board.clues} is_roomy={true}>
    <div
      class="squares canvas"
      role="group"
      aria-label="Picture"
      on.pointerdown={hold(event)}
      on.pointermove={continue_stroke(event)}
      on.pointerup={if release(event) is some(finished) { on.draw(finished.picture) }}
      on.pointercancel={_ = release(event)}
      on.keydown={move_cursor(event)}
    >
      for y, row in @shown.rows key y {
        <div class="squares-row">
          for x, is_filled in row key x {
            cell = Cell { line: y, column: x }
            <button
              type="button"
              role="checkbox"
              id="square-{x}-{y}"
              class="square"
              class.is-filled={is_filled}
              class.unsettled={board.rows.get(y)?.get(x) == :open}
              aria-label="Row {y + 1}, column {x + 1}"
              aria-checked={is_filled}
              tabindex={if cell == @tab_stop { 0 } else { -1 }}
              on.focus={@cursor = cell}
              on.pointerdown={if event.button == 0 { begin_stroke(x, y) }}
              on.click={
                // A click with no count came from the keyboard or a screen reader.
                if event.click_count == 0 { on.draw(picture.with_square(x, y, not is_filled)) }
              }
            ></button>
          }
        </div>
      }
    </div>
  </ClueFrame>
}

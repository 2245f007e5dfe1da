// The inside of the form in which a puzzle is drawn: its tools, canvas, buttons and grade.
import editing { Draft }
import icons { Icon }
import router
import extra/undo
import widgets/dialog
import widgets/shortcuts { Command }
import ../../share/clues { Clues }
import ../../share/house_rules { HouseRules }
import ../../share/picture { Picture }
import ../../share/solver
import ../../src/puzzle { Design }
import ./canvas { Canvas }
import ./grade_card { GradeCard }
import ./layout { Field }
import ./toolbar { Tool, Toolbar }
import ./fixes { Fixes }
import ./unsaved_drawings { picture_label, title_label }

type Direction = back | forward

const commands: List<Command<Direction>> = [
  Command { id: Direction.back, label: "Undo", keys: "mod+z" },
  Command { id: Direction.forward, label: "Redo", keys: "mod+shift+z" },
]

pub view Studio(
  edit design: Draft<Design>,
  rules: HouseRules,
  is_saving: Bool,
  discard_label: Str,
  after_discard: Href,
) {
  var history = undo.History<Picture>.new()
  var listener = shortcuts.Listener()
  live picture = @design.picture.value() else panic("the draft is only given whole pictures")
  live attempt = solver.solve(Clues.of(@picture), rules)

  // A save ends by leaving this screen, which stays until the next has loaded. Anything that it
  // took meanwhile would be left behind.
  live is_leaving = router.shown_url() != router.url
  live is_locked = is_saving or @is_leaving

  fn draw(next: Picture) {
    if @is_locked or next == @picture { return }
    @history.record(@picture)
    @design.picture.set(next)
  }

  fn travel(direction: Direction) {
    if @is_locked { return }
    var reached = copy @picture
    match direction {
      :back => @history.undo(edit reached)
      :forward => @history.redo(edit reached)
    }

    @design.picture.set(reached)
  }

  <div
    class="workbench"
    on.keydown={if @listener.press(event, commands) is some(direction) { travel(direction) }}
  >
    <div class="stack easel" inert={@is_locked}>
      <Toolbar picture={@picture} on.draw={draw(value)}>
        <Tool label="Undo" disabled={not @history.can_undo()} on.click={travel(:back)}>
          <Icon name={icons.undo_2}/>
        </Tool>
        <Tool label="Redo" disabled={not @history.can_redo()} on.click={travel(:forward)}>
          <Icon name={icons.redo_2}/>
        </Tool>
      </Toolbar>

      // The key ends a stroke that's under way, which would show squares that aren't being saved.
      <Canvas key={@is_locked} picture={@picture} board={@attempt.board} on.draw={draw(value)}/>

      // An unsaved drawing is kept as this element's text, which unsaved_drawings.stet reads back.
      <div role="img" aria-label={picture_label} tabindex="-1" form-part={edit @design.picture}>
        for y, row in @picture.text().words().list() key y { <div class="sr-only">{row}</div> }
      </div>
    </div>
    <aside class="stack">
      <Field
        label={title_label}
        value={edit @design.title}
        readonly={@is_locked}
        required
        autocomplete="off"
      />
      <div class="row">
        <button class="primary" disabled={@is_leaving}>"Save"</button>
        <button
          type="button"
          on.click={
            if await confirm_discard() {
              form.reset()
              router.return_to(after_discard)
            }
          }
        >
          {discard_label}
        </button>
      </div>
      if @picture.is_blank() {
        <p class="card muted">
          "Click or drag to fill squares, or use the arrow keys and Space. "
          "The clues and the grade follow as you draw."
        </p>
      } else {
        <GradeCard attempt={@attempt} rules={rules}>
          if not @attempt.board.is_settled() {
            <small class="muted">"They're marked in red on the grid."</small>
            <Fixes
              key={(@picture, rules)}
              picture={@picture}
              board={@attempt.board}
              rules={rules}
              on.draw={draw(value)}
            />
          }
        </GradeCard>
      }
    </aside>
  </div>
}

fn confirm_discard() -> Bool {
  await dialog.confirm(
    "Discard what you haven't saved?",
    accept: "Discard it",
    decline: "Keep drawing",
    is_destructive: true,
  )
}

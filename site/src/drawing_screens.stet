// Where a contributor draws a new puzzle or changes one, and sees its grade as they go.
import drafts
import editing { Draft }
import router
import ../../share/clues { Clues }
import ../../share/house_rules { HouseRules }
import ../../share/picture { Picture }
import ../../share/solver
import ../../src/authoring
import ../../src/house
import ../../src/puzzle { Design }
import ./canvas { Canvas }
import ./grade_card { GradeCard }
import ./layout { Field, Shell }

const first_picture: Picture = Picture.blank(10, 10)

view NewPuzzleScreen() at "/new" in Shell {
  live rules = await Server.house.rules()
  var draft = Draft<Design>.blank().preset((edit design) => design.picture.set(first_picture))

  <title>"New puzzle"</title>
  <h1>"New puzzle"</h1>
  <form
    edits={edit @draft}
    key={1}
    on.submit={
      id = await Server.authoring.create(form)
      form.reset()
      router.replace("/puzzles/{id}")
    }
  >
    <drafts.Autosave name="new puzzle"/>
    <Studio design={edit @draft} rules={@rules}>
      <button
        type="button"
        on.click={
          form.reset()
          router.return_to("/")
        }
      >
        "Discard drawing"
      </button>
    </Studio>
  </form>
}

view EditPuzzleScreen(id: Text) at "/puzzles/{id}/edit" in Shell {
  live rules = await Server.house.rules()
  live saved = await Server.authoring.design_to_edit(id)
  var draft = Draft.of(@saved)

  <title>"Edit {@saved.title}"</title>
  <h1>"Edit “{@saved.title}”"</h1>
  <form
    edits={edit @draft}
    key={id}
    on.submit={
      await Server.authoring.revise(id, form)
      router.return_to("/puzzles/{id}")
    }
  >
    <drafts.Autosave name="puzzle {id}"/>
    <Studio design={edit @draft} rules={@rules}>
      <button
        type="button"
        on.click={
          form.reset()
          router.return_to("/puzzles/{id}")
        }
      >
        "Discard changes"
      </button>
    </Studio>
  </form>
}

// The children go beside the Save button.
view Studio(edit design: Draft<Design>, rules: HouseRules, children: view()) {
  live picture = @design.picture.value() else panic("the draft is only given whole pictures")
  live attempt = solver.solve(Clues.of(@picture), rules)

  <div class="workbench">
    <div class="stack" tabindex="-1" form-part={edit @design.picture}>
      <Canvas picture={@picture} board={@attempt.board} on.draw={@design.picture.set(value)}/>
    </div>
    <aside class="stack">
      <Field label="Title" value={edit @design.title} required autocomplete="off"/>
      <div class="row">
        <button class="primary">"Save"</button>
        children()
      </div>
      if @picture.is_blank() {
        <p class="card muted">
          "Click or drag to fill squares, or use the arrow keys and Space. The clues and the grade follow as you draw."
        </p>
      } else {
        <GradeCard attempt={@attempt} rules={rules}/>
      }
    </aside>
  </div>
}

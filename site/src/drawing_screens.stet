// Where a contributor draws a new puzzle or changes one, and sees its grade as they go.
import drafts
import editing { Draft }
import router
import widgets/dialog
import ../../share/picture { Picture }
import ../../src/authoring
import ../../src/house
import ../../src/puzzle { Design }
import ./layout { Shell }
import ./studio { Studio }

const first_picture: Picture = Picture.blank(10, 10)

view NewPuzzleScreen() at "/new" in Shell {
  live rules = await Server.house.rules()
  var draft = Draft<Design>.blank().preset((edit design) => design.picture.set(first_picture))

  <title>"New puzzle"</title>
  <h1>"New puzzle"</h1>
  <form
    class="full-width"
    edits={edit @draft}
    key={1}
    on.submit={
      id = await Server.authoring.create(form)
      router.replace("/puzzles/{id}")
    }
  >
    <Studio
      design={edit @draft}
      rules={@rules}
      is_saving={not Server.authoring.create.pending.is_empty()}
    >
      <button
        type="button"
        on.click={
          if await confirm_discard() {
            form.reset()
            router.return_to("/")
          }
        }
      >
        "Discard drawing"
      </button>
    </Studio>
    <drafts.Autosave name="new puzzle"/>
  </form>
}

view EditPuzzleScreen(id: Text) at "/puzzles/{id}/edit" in Shell {
  live rules = await Server.house.rules()
  live saved = await Server.authoring.design_to_edit(id)
  var draft = Draft.of(@saved)

  <title>"Edit {@saved.title}"</title>
  <h1>"Edit “{@saved.title}”"</h1>
  <form
    class="full-width"
    edits={edit @draft}
    key={id}
    on.submit={
      await Server.authoring.revise(id, form)
      router.return_to("/puzzles/{id}")
    }
  >
    <Studio
      design={edit @draft}
      rules={@rules}
      is_saving={not Server.authoring.revise.pending.is_empty()}
    >
      <button
        type="button"
        on.click={
          if await confirm_discard() {
            form.reset()
            router.return_to("/puzzles/{id}")
          }
        }
      >
        "Discard changes"
      </button>
    </Studio>
    <drafts.Autosave name="puzzle {id}"/>
  </form>
}

fn confirm_discard() -> Bool {
  await dialog.confirm(
    "Discard what you haven't saved?",
    accept: "Discard it",
    decline: "Keep drawing",
    is_destructive: true,
  )
}

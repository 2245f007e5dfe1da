// Where a contributor draws a new puzzle or changes one, and sees its grade as they go.
//
// All that the two screens do alike is in Studio. Each keeps its own form tag, since one for both
// would need a draft of another type, and the unsaved drawings on people's devices wouldn't fit it.
import drafts
import editing { Draft }
import router
import ../../share/picture { Picture }
import ../../src/authoring
import ../../src/house
import ../../src/puzzle { Design }
import ./layout { Shell }
import ./studio { Studio }

const first_picture: Picture = Picture.blank(10, 10)

view NewPuzzleScreen() at "/new" in Shell {
  live rules = await Server.house.rules()
  var draft = Draft<Design>.blank().preset((edit design) => design.picture.set(first_picture))

  <title>"New puzzle"</title>
  <h1>"New puzzle"</h1>
  <form
    class="full-width"
    edits={edit @draft}
    key={1}
    on.submit={
      id = await Server.authoring.create(form)
      router.replace("/puzzles/{id}")
    }
  >
    <Studio
      design={edit @draft}
      rules={@rules}
      is_saving={not Server.authoring.create.pending.is_empty()}
      discard_label="Discard drawing"
      after_discard="/"
    />
    <drafts.Autosave name="new puzzle"/>
  </form>
}

view EditPuzzleScreen(id: Text) at "/puzzles/{id}/edit" in Shell {
  live rules = await Server.house.rules()
  live saved = await Server.authoring.design_to_edit(id)
  var draft = Draft.of(@saved)

  <title>"Edit {@saved.title}"</title>
  <h1>"Edit “{@saved.title}”"</h1>
  <form
    class="full-width"
    edits={edit @draft}
    key={id}
    on.submit={
      await Server.authoring.revise(id, form)
      router.return_to("/puzzles/{id}")
    }
  >
    <Studio
      design={edit @draft}
      rules={@rules}
      is_saving={not Server.authoring.revise.pending.is_empty()}
      discard_label="Discard changes"
      after_discard="/puzzles/{id}"
    />
    <drafts.Autosave name="puzzle {id}"/>
  </form>
}

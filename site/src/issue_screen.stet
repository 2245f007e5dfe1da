// One issue, where editors make it up.
import calls
import editing { Draft }
import icons { Icon }
import router
import widgets/dialog
import ../../src/issue { IssueNumber }
import ../../src/issues { Makeup }
import ./layout { Field, Shell }

view IssueScreen(id: Text) at "/issues/{id}" in Shell {
  live contents = await Server.issues.one(id)
  live number = @contents.makeup.number

  <title>"Issue {@number}"</title>
  <header>
    <h1>"Issue {@number}"</h1>
    <div class="row"><DeleteButton id={id} makeup={@contents.makeup}/></div>
  </header>
  <NumberForm id={id} number={@number}/>
}

view DeleteButton(id: Text, makeup: Makeup) {
  live decision = calls.deciding_on(makeup)

  fn delete() {
    question = "Delete issue {makeup.number}?"
    detail = "Its puzzles will be unused again."
    if await dialog.confirm(question, detail, accept: "Delete it", is_destructive: true) {
      await Server.issues.delete(id, @decision.seen)
      router.replace("/issues")
    }
  }

  <button class="ghost" on.click={await delete()}><Icon name={icons.trash}/>"Delete"</button>
}

view NumberForm(id: Text, number: IssueNumber) {
  var draft = Draft.of(number)

  <form
    class="number-form"
    edits={edit @draft}
    key={id}
    on.submit={await Server.issues.renumber(id, form)}
  >
    <Field label="Number" inputmode="numeric" value={edit @draft} required/>
    <button>"Renumber"</button>
  </form>
}

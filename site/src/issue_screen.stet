// One issue, where editors make it up.
import calls
import editing { Draft }
import icons { Icon }
import router
import widgets/dialog
import ../../src/issue { IssueNumber, Makeup }
import ../../src/issues { Contents }
import ./badges { PressBadge }
import ./layout { Field, Shell }
import ./press_button { PressButton }
import ./running_order { EasiestFirstButton, FinalOrder, RunningOrder, StarCounts }

view IssueScreen(id: Text) at "/issues/{id}" in Shell {
  live contents = await Server.issues.one(id)
  live number = @contents.makeup.number
  live is_printed = @contents.is_printed

  <title>"Issue {@number}"</title>
  <header>
    <hgroup>
      <h1>"Issue {@number}"</h1>
      <p>
        <PressBadge is_printed={@is_printed}/>
        " {@contents.items.size.with_noun("puzzle", "puzzles")}"
      </p>
    </hgroup>
    if not @is_printed {
      <div class="row">
        <DeleteButton id={id} makeup={@contents.makeup}/>
        <PressButton id={id} contents={@contents}/>
      </div>
    }
  </header>
  <div class="workbench">
    if @is_printed {
      <FinalOrder items={@contents.items}/>
    } else {
      <MakingUp id={id} contents={@contents}/>
    }
    <div class="stack">
      <div class="card stack">
        <h2>"Stars"</h2>
        <StarCounts items={@contents.items}/>
        <small class="muted">
          if @is_printed {
            "Graded by the house rules that were in force when it went to press."
          } else {
            "Graded by the current house rules."
          }
        </small>
      </div>
      <a class="button" href="/issues/{id}/puzzles"><Icon name={icons.printer}/>"Puzzle pages"</a>
      <a class="button" href="/issues/{id}/answers"><Icon name={icons.printer}/>"Answer pages"</a>
      if not @is_printed {
        <div class="card"><NumberForm id={id} number={@number}/></div>
      }
    </div>
  </div>
}

view MakingUp(id: Text, contents: Contents) {
  <div class="stack">
    <div class="row">
      <a class="button" href="/desk?tray=accepted&unused=true&issue={id}">
        <Icon name={icons.plus}/>"Add puzzles"
      </a>
      <EasiestFirstButton id={id} makeup={contents.makeup}/>
    </div>
    if contents.items.is_empty() {
      <p class="empty">"This issue has no puzzles yet."</p>
    } else {
      <RunningOrder id={id} contents={contents}/>
    }
  </div>
}

view DeleteButton(id: Text, makeup: Makeup) {
  live decision = calls.deciding_on(makeup)

  fn delete() {
    question = "Delete issue {makeup.number}?"
    detail = "Its puzzles will be unused again."
    if await dialog.confirm(question, detail, accept: "Delete it", is_destructive: true) {
      await Server.issues.delete(id, @decision.seen)
      router.replace("/issues")
    }
  }

  <button class="ghost" on.click={await delete()}><Icon name={icons.trash}/>"Delete"</button>
}

view NumberForm(id: Text, number: IssueNumber) {
  var draft = Draft.of(number)

  <form
    class="number-form"
    edits={edit @draft}
    key={id}
    on.submit={await Server.issues.renumber(id, form)}
  >
    <Field label="Number" inputmode="numeric" value={edit @draft} required/>
    <button>"Renumber"</button>
  </form>
}

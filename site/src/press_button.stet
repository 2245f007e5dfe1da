// Where an editor sends an issue to press.
import calls { Seen }
import widgets/dialog
import ../../src/issues { Contents }
import ./badges { GradeLine }

pub view PressButton(id: Text, contents: Contents) {
  // The question is about the issue as it was when they asked, and doesn't follow it.
  var asked_about: Contents? = none

  fn confirm(shown: Contents) {
    @asked_about = none
    credits = shown.items.map(item => item.author)

    // allow(unchecked-edit): This is the copy that the question showed, which no refresh changes.
    await Server.issues.go_to_press(id, Seen.of(shown.makeup), Seen.of(credits))
  }

  <button class="primary" on.click={@asked_about = contents}>"Go to press"</button>
  if @asked_about is some(shown) {
    <dialog.AlertDialog aria-label="Go to press" on.close={@asked_about = none}>
      <div class="stack">
        <h2>"Send issue {shown.makeup.number} to press?"</h2>
        <p>"This can't be undone. Its authors will see where their puzzles were printed."</p>
        <ol class="lineup" tabindex="0" aria-label="Puzzles to print">
          for item in shown.items {
            <li>
              <bdi class="title">{item.design.title}</bdi> " " <GradeLine grade={item.grade}/>
              <div class="credit">"By " <bdi>{item.author}</bdi></div>
            </li>
          }
        </ol>
        <div class="row end">
          <button autofocus on.click={@asked_about = none}>"Cancel"</button>
          <button class="primary" on.click={await confirm(shown)}>"Send it to press"</button>
        </div>
      </div>
    </dialog.AlertDialog>
  }
}

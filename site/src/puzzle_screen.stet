// One puzzle, for its author or for an editor.
import calls
import icons { Icon }
import router
import widgets/dialog
import widgets/relative_time { RelativeTime }
import widgets/toasts
import ../../share/clues { Clues }
import ../../share/solver
import ../../src/account
import ../../src/authoring
import ../../src/puzzle { Status }
import ../../src/puzzles { Details, Reply }
import ./authors { AuthorWithAddress }
import ./badges { PrintedLine, StatusBadge }
import ./decision_form { DecisionForm }
import ./grade_card { GradeCard }
import ./layout { Shell }
import ./openings { Opening }
import ./walkthrough { Walkthrough }

view PuzzleScreen(id: Text) at "/puzzles/{id}" in Shell {
  live details = await Server.puzzles.one(id)
  live is_editor = await Server.account.is_editor()
  live picture = @details.design.picture
  live rules = @details.version.rules
  live attempt = solver.solve(Clues.of(@picture), @rules)

  if @details.needs_opening {
    <Opening id={id}/>
    return
  }

  <title>{@details.design.title}</title>
  <header>
    <hgroup>
      <h1>{@details.design.title}</h1>
      <p>
        <StatusBadge status={@details.status}/>
        " {@picture.width} × {@picture.height}, by "
        if @is_editor {
          <AuthorWithAddress name={@details.author} author_id={@details.author_id}/>
        } else {
          {@details.author}
        }
        ", edited "
        <RelativeTime at={@details.edited_at} is_past={true}/>
      </p>
      if @details.printed_in is some(place) { <PrintedLine place={place}/> }
    </hgroup>
    if @details.may_change {
      <AuthorButtons details={@details} is_solved={@attempt.board.is_settled()}/>
    }
  </header>
  <Walkthrough picture={@picture} attempt={@attempt} rules={@rules}>
    if @details.reply is some(reply) { <ReplyCard reply={reply} status={@details.status}/> }
    <GradeCard attempt={@attempt} rules={@rules}>
      if @details.status is :accepted {
        <small class="muted">"Graded by the house rules that it was accepted under."</small>
      }
    </GradeCard>
    if @details.may_decide and @details.opened is some(opened) {
      <DecisionForm
        id={id}
        opened={opened}
        current={@details.version}
        is_solved={@attempt.board.is_settled()}
      />
    }
    <a class="button" href="/puzzles/{id}/proof"><Icon name={icons.printer}/>"Print proof"</a>
  </Walkthrough>
}

view AuthorButtons(details: Details, is_solved: Bool) {
  live decision = calls.deciding_on(details.version.revision)

  fn send() {
    warning = "It can't be accepted unless you change it, or the house rules change."
    if is_solved
        or await dialog.confirm("Send a puzzle that gets stuck?", warning, accept: "Send anyway") {
      await Server.authoring.send(details.id, @decision.seen)
      toasts.show("Sent to the editor", kind: :success)
    }
  }

  fn delete() {
    question = "Delete “{details.design.title}”?"
    if await dialog.confirm(
      question,
      "This can't be undone.",
      accept: "Delete it",
      is_destructive: true,
    ) {
      await Server.authoring.delete(details.id, @decision.seen)
      router.replace("/")
    }
  }

  <div class="row">
    <button class="ghost" on.click={await delete()}><Icon name={icons.trash}/>"Delete"</button>
    <a class="button" href="/puzzles/{details.id}/edit"><Icon name={icons.pencil}/>"Edit"</a>
    if details.status is :waiting {
      <button on.click={await Server.authoring.withdraw(details.id)}>"Withdraw"</button>
    } else {
      <button class="primary" on.click={await send()}>
        <Icon name={icons.send}/>"Send to the editor"
      </button>
    }
  </div>
}

view ReplyCard(reply: Reply, status: Status) {
  <div class="card stack reply">
    <div class="signature">
      <div>
        <h2>
          match status {
            :accepted => "Accepted by {reply.editor}"
            :returned => "Sent back by {reply.editor}"
            :draft | :waiting => "An earlier note from {reply.editor}"
          }
        </h2>
        <small class="muted"><RelativeTime at={reply.at} is_past={true}/></small>
      </div>
      if status is :accepted { <span class="seal"><Icon name={icons.check}/></span> }
    </div>
    if not reply.note.is_blank() { <blockquote>{reply.note}</blockquote> }
  </div>
}

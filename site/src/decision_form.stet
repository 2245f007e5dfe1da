// Where an editor accepts a puzzle or sends it back.
import calls { Seen }
import ../../src/desk
import ../../src/puzzle { Note, Version }

pub view DecisionForm(id: Text, opened: Version, current: Version, is_solved: Bool) {
  var note = ""
  live has_changed = opened != current
  live shown = calls.deciding_on(current)

  // allow(unchecked-edit): A refresh doesn't change the version that was opened.
  live seen = Seen.of(opened)

  fn checked_note() -> Note {
    Note.of(@note) else fail calls.invalid("Keep the note to 1,000 characters.")
  }

  <div class="card stack">
    <h2>"Your decision"</h2>
    if @has_changed {
      <p class="alert warning" role="alert">
        if opened.revision != current.revision {
          "Its author has changed this puzzle since you opened it. This is the new version."
        } else {
          "The house rules have changed since you opened this puzzle. This is its new grade."
        }
      </p>
      <button on.click={await Server.desk.look_again(id, @shown.seen)}>
        "I've looked at it again"
      </button>
    }
    <label>
      "Note to its author"
      <textarea value={edit @note} maxlength="1000"></textarea>
    </label>
    <div class="row">
      <button
        class="primary"
        disabled={@has_changed or not is_solved}
        on.click={await Server.desk.accept(id, @seen, checked_note())}
      >
        "Accept"
      </button>
      <button
        disabled={@has_changed}
        on.click={await Server.desk.send_back(id, @seen, checked_note())}
      >
        "Send back"
      </button>
    </div>
    if not is_solved {
      <small class="muted">"A puzzle that gets stuck can't be accepted."</small>
    }
  </div>
}

// A screen follows the author's changes, which an editor may not notice. So the server remembers
// the version that each editor opened, and their decision is about that one.
import json { Json }
import storage
import ../../src/desk
import ../../src/puzzle { Version }

data Openings { by_id: Map<Text, Version> = Map() }
Openings is Json

// Earlier releases kept openings in the tab, and a tab can outlast an upgrade. This is only read.
live kept_in_tab = storage.slot("openings", Openings {}, area: :session, shows_notice: false)

// A screen on which an editor can study a puzzle has to draw this in its place, for as long as it
// `needs_opening`. Otherwise a lost call would leave them with a look that isn't remembered.
pub view Opening(id: Text) {
  var has_failed = false

  task remember {
    run while not @has_failed

    await Server.desk.open(id, @kept_in_tab.value.by_id.get(id)) catch _ { @has_failed = true }
  }

  if @has_failed {
    <p class="alert warning" role="alert">"This puzzle couldn't be opened."</p>
    <button on.click={@has_failed = false}>"Try again"</button>
  } else {
    <p class="muted" role="status">"Opening the puzzle…"</p>
  }
}

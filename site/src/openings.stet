// Which version of each puzzle was opened in this tab. A screen follows the author's changes, which
// an editor may not notice, so their decision is about this one.
import json { Json }
import storage
import ../../src/puzzle { Version }

data Openings { by_id: Map<Text, Version> = Map() }
Openings is Json

// It's stored since a browser may reload a tab without being asked.
live openings = storage.slot("openings", Openings {}, area: :session, shows_notice: false)

pub fn opened_version(id: Str) -> Version? { @openings.value.by_id.get(id) }

// Every screen on which an editor can study a puzzle has to call this.
pub fn remember_opening(id: Str, version: Version) {
  if opened_version(id) is none { open_again(id, version) }
}

pub fn open_again(id: Str, version: Version) {
  @openings.change(it => { it.by_id[id] = version })
}

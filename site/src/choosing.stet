// The parts of the accepted tray with which an editor chooses puzzles for an issue.
import widgets/toasts
import ../../src/issues { Listing }
import ../../src/trays { Entry }

// No issue is chosen for them, since another editor's work could then change which one that is.
pub view IssueChoice(listings: [Listing], edit id: Text) {
  live chosen = listings.first_where(listing => listing.id == @id)

  <div class="row end">
    if @chosen is some(listing) {
      <a href="/issues/{listing.id}">
        "Issue {listing.number} has {listing.puzzle_count.with_noun("puzzle", "puzzles")}"
      </a>
    }
    <select aria-label="Issue to add to" value={@chosen?.id else ""} on.change={@id = value}>
      <option value="">"Add to an issue…"</option>
      for listing in listings {
        <option value={listing.id}>"Issue {listing.number}"</option>
      }
    </select>
  </div>
}

pub view PlacingCell(entry: Entry, chosen: Listing?) {
  if entry.placing is some(placing) {
    place = placing.place
    if placing.puzzle_id == entry.id {
      "Issue {place.issue}, no. {place.number}"
    } else {
      <span class="muted">"Same as issue {place.issue}, no. {place.number}"</span>
    }
  } else if chosen is some(listing) {
    <button
      class="small"
      aria-label="Add {entry.title} to issue {listing.number}"
      on.click={
        added = "“{entry.title}” was added to issue {listing.number}"
        await Server.issues.add(listing.id, entry.id)
        toasts.show(added, kind: :success)
      }
    >
      "Add to issue {listing.number}"
    </button>
  } else {
    <span class="muted">"Unused"</span>
  }
}

// Drawings that are only on this device. Each is kept with its form, as the text of its fields.
import drafts
import router
import ../../share/picture { Picture }
import ../../src/authoring
import ../../src/puzzle { Design, Title }
import ./badges { Thumbnail }

// A kept field is known only by its label, so Studio gets its labels from here. If you reword one,
// have `design_in` also look for the old one, which the drawings that are already kept will have.
pub const picture_label = "Drawing"
pub const title_label = "Title"

// Leads to each one, since nothing else links to the form of a puzzle that's accepted or deleted.
pub view UnsavedDrawingLinks() {
  for draft in drafts.on_other_screens() key draft.id {
    if Href.on_this_site(draft.path) is some(form_address) {
      <p><a href={form_address}>"Go to your unsaved drawing"</a></p>
    }
  }
}

// For a screen whose form has gone, as it does when its puzzle is accepted or deleted.
pub view StrandedDrawings() {
  live path = "/{router.segments().join("/")}"

  for draft in drafts.all key draft.id {
    if draft.path == @path and design_in(draft) is some(design) {
      <div class="card stack">
        <h2>"Your drawing hasn't been saved"</h2>
        <div class="mount"><Thumbnail picture={design.picture}/></div>
        <button
          class="primary"
          on.click={
            id = await Server.authoring.create(design)
            drafts.discard(draft)
            router.replace("/puzzles/{id}")
          }
        >
          "Save it as a new puzzle"
        </button>
      </div>
    }
  }
}

// A draft has only the fields that were changed.
fn design_in(draft: drafts.Summary) -> Design? {
  picture = try Picture.read(try entry(draft, picture_label))
  Design { title: Title.of(entry(draft, title_label) else "") else "Untitled", picture }
}

fn entry(draft: drafts.Summary, label: Str) -> Text? {
  draft.unshown.first_where(field => field.label == label)?.text
}

// Scenes on a device that has a drawing which the release of 2027-01-08 left unsaved. The files in
// kept_drafts/ are what that release put in Chromium's storage. These fail if a change to a
// drawing's form, such as to its key, its draft's type or its labels, would strand such a drawing.
import test_tabs { BrowserTab }
import server/scenarios { TestClient }
import ../share/picture { Picture }
import ../share/samples { stair }
import ./helpers { acceptance, design, joined, saved_designs, sent, signed_in }
import ./main { play }
import ./puzzle { Design }

with scenarios

// A new puzzle called Dot, and Stair after it was inverted and called Steps.
const new_draft: Str = embed "kept_drafts/new.json"
const edited_draft: Str = embed "kept_drafts/edited.json"

fn open_with_draft(ann: TestClient, draft: Str) -> BrowserTab {
  (tab, draft_id) = (ann.open_tab("/"), "b6fcfe20-32d0-4e76-bf36-618a0dfcefdc")
  tab.store(:unsent, "stet-draft/{draft_id}", draft.replace("DRAFT_ID", draft_id))
  tab.reload()
  tab.click("Go to your unsaved drawing")
  tab
}

test "a new puzzle that an earlier release left unsaved can be saved" with test_tabs {
  play(() => {
    ann = joined("ann")
    open_with_draft(ann, new_draft).click("Save")
    dot = Picture.drawn_by(10, 10, (x, y) => x == 1 and y == 0)
    expect saved_designs(ann) == [Design { title: "Dot", picture: dot }]
  })
}

test "changes that an earlier release left unsaved can be saved, or else rescued" with test_tabs {
  is_accepted = each(false, true)
  play(() => {
    (ann, editor) = (joined("ann"), signed_in("admin"))
    id = sent(ann, "Stair", stair)
    if is_accepted { editor.send(acceptance(editor, id)) }
    tab = open_with_draft(ann, edited_draft.replace("PUZZLE_ID", id))
    tab.click(if is_accepted { "Save it as a new puzzle" } else { "Save" })
    expect saved_designs(ann)[0] == design("Steps", ".## ..# ...")
  })
}

import calls { Seen }
import test_tabs { css }
import server/scenarios { becomes_true, kill, start, wait }
import ../share/house_rules { scoring }
import ../share/samples { carp, corner, hook, plus, slope, stair, tee, torii }
import ./authoring
import ./helpers {
  acceptance, change_rules, drafted, flo_joined, grade_on, joined, redraw, sending_back, sent,
  signed_in,
}
import ./main { play }
import ./puzzles

with scenarios

test "each tray has its own puzzles, oldest first, and no drafts" with test_tabs {
  play(() => {
    (ann, bo, editor) = (joined("ann"), joined("bo"), signed_in("admin"))
    slope_id = drafted(ann, "Slope", slope)
    hook_id = sent(bo, "Hook")
    wait(2m)
    ann.send(Server.authoring.send(slope_id, Seen.of(1)))
    redraw(bo, hook_id, hook)
    _ = drafted(ann, "Secret")
    editor.send(acceptance(editor, sent(ann, "Corner")))
    editor.send(sending_back(editor, sent(bo, "Returned"), "Too small"))

    tab = editor.open_tab("/desk")
    expect tab.texts(css("[role=tab]")) == ["Waiting 2", "Sent back 1", "Accepted 1"]
    expect tab.texts(css("tbody tr")) == [
      "Hook bo bo@example.com 4 × 2 ★☆☆☆☆ Gentle · 8 pts 2 minutes ago",
      "Slope ann ann@example.com 2 × 2 Stuck, 4 squares open now",
    ]
    tab.click("Sent back 1")
    expect tab.texts(css(".entry")) == ["Returned"]
    tab.click("Accepted 1")
    tab.click("Corner")
    expect tab.is_visible("Accepted by Admin")
  })
}

test "a puzzle that was sent back leaves the trays once its author changes it" with test_tabs {
  is_renamed = each(false, true)
  play(() => {
    (ann, bo, editor) = (joined("ann"), joined("bo"), signed_in("admin"))
    id = sent(ann, "Corner")
    wait(1m)
    _ = sent(bo, "Another")
    editor.send(sending_back(editor, id, "Too plain"))
    (authors, desk) = (ann.open_tab("/puzzles/{id}/edit"), editor.open_tab("/desk?tray=returned"))
    authors.click("Save")
    redraw(ann, id, corner)
    wait(15s)
    expect desk.texts(css(".entry")) == ["Corner"]

    authors.visit("/puzzles/{id}/edit")
    if is_renamed {
      authors.type("Title", "Nook")
    } else {
      authors.press_in("Row 1, column 2", "space")
    }

    authors.click("Save")
    wait(15s)
    expect desk.texts(css("[role=tab]")) == ["Waiting 1", "Sent back 0", "Accepted 0"]
    (hidden, missing) = (editor.open_tab("/puzzles/{id}"), editor.open_tab("/puzzles/none"))
    expect hidden.texts(css("body")) == missing.texts(css("body"))
    expect editor.send(Server.puzzles.one(id)) fails e and e.kind is :not_found
    expect authors.is_visible("Draft") and authors.is_visible("Too plain")

    authors.click("Send to the editor")
    expect authors.is_visible("Waiting") and authors.is_visible("Too plain")
    queue = editor.send(Server.trays.list(:waiting, Query {})).rows
    expect queue.size == 2 and queue[1].id == id
  })
}

test "a tray follows new puzzles, and can be sorted and searched" with test_tabs {
  play(() => {
    (ann, bo, tab) = (joined("ann"), joined("bo"), signed_in("admin").open_tab("/desk"))
    expect tab.is_visible("Nothing is waiting for you.")
    _ = (sent(bo, "Slope", slope), sent(bo, "Corner"), sent(ann, "Tee", tee))
    expect becomes_true(15s, () => tab.texts(css(".entry")) == ["Slope", "Corner", "Tee"])
    tab.click("Grade")
    expect tab.texts(css(".entry")) == ["Corner", "Tee", "Slope"]
    tab.click("Author")
    expect tab.texts(css(".entry")) == ["Tee", "Slope", "Corner"]
    tab.click("Puzzle")
    expect tab.texts(css(".entry")) == ["Corner", "Slope", "Tee"]
    tab.type("Search titles and authors", "BO cor")
    expect becomes_true(5s, () => tab.texts(css(".entry")) == ["Corner"])
  })
}

test "sorting a tray by grade keeps equals in order, and a second press reverses it all"
    with test_tabs {
  play(() => {
    (ann, flo) = (joined("ann"), flo_joined())
    _ = (sent(ann, "Plus", plus), sent(ann, "Slope", slope))
    _ = (sent(ann, "Stair", stair), sent(ann, "Tee", tee))
    tab = flo.open_tab("/desk")
    tab.click("Grade")
    expect tab.texts(css(".entry")) == ["Plus", "Tee", "Stair", "Slope"]
    tab.click("Grade")
    expect tab.texts(css(".entry")) == ["Slope", "Stair", "Tee", "Plus"]
  })
}

test "accepted puzzles are sorted, shown and printed by their own rules, even after a restart"
    with test_tabs {
  set_time_limit(2m)
  play(() => {
    (ann, editor) = (joined("ann"), signed_in("admin"))
    (carp_id, torii_id) = (sent(ann, "Carp", carp), sent(ann, "Torii", torii))
    editor.send(acceptance(editor, torii_id))
    change_rules(editor, scoring(7, 1, 4))
    editor.send(acceptance(editor, carp_id))
    change_rules(editor, scoring(none, none, none))
    kill()
    start([])

    // Under either set of rules alone, the carp would be the easier.
    rows = editor.send(Server.trays.list(:accepted, Query { sort: "grade" })).rows
    expect rows.map(row => row.id) == [torii_id, carp_id]
    expect rows.map(row => row.grade) == [:solved(201, 4), :solved(366, 5)]
    for screen in ["", "/proof"] {
      expect grade_on(editor.open_tab("/puzzles/{carp_id}{screen}")) == :solved(366, 5)
    }
  })
}

test "the second page goes on from the first" {
  play(() => {
    ann = joined("ann")
    for number in 1..=12 { _ = sent(ann, "No. {number}") }
    page = signed_in("admin")
      .send(Server.trays.list(:waiting, Query { sort: "-sent_at", page: 2, page_size: 10 }))
    expect page.total == 12 and page.rows.map(row => row.title) == ["No. 2", "No. 1"]
  })
}

test "a contributor has no link to the desk, and is refused if they go there" with test_tabs {
  play(() => {
    ann = joined("ann")
    expect not ann.open_tab("/").is_visible("Desk")
    expect ann.send(Server.trays.list(:waiting, Query {})) fails e and e.kind is :forbidden
    expect ann.send(Server.trays.count(:waiting)) fails e and e.kind is :forbidden
  })
}

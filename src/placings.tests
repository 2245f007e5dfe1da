// Scenes in the accepted tray, which says where each picture is used.
import test_tabs { BrowserTab, css }
import server/scenarios { becomes_true, wait }
import ../share/samples { block, gate }
import ./helpers {
  accepted, as_shown, joined, made_up, sent, signed_in, started, stocked, titles_in, titles_on,
}
import ./issues
import ./main { play }

with scenarios

fn listed(tab: BrowserTab) -> List<Text> { tab.texts(css(".entry")) }

test "an editor fills an issue from the unused puzzles, which come back when they're freed"
    with test_tabs {
  play(() => {
    editor = signed_in("admin")
    _ = stocked(joined("ann"), editor)
    tab = editor.open_tab("/issues/{started(editor, 12)}")
    tab.click("Add puzzles")
    for title in ["Heart", "Tee", "Stair", "Plus"] { tab.click("Add {title} to issue 12") }
    expect listed(tab) == ["Block"]
    tab.click("Issue 12 has 4 puzzles")
    expect titles_on(tab) == ["Heart", "Tee", "Stair", "Plus"]

    tab.click("Take out Plus")
    unused = editor.open_tab("/desk?tray=accepted&unused=true")
    expect listed(unused) == ["Plus", "Block"]
    tab.click("Delete")
    tab.click("Delete it")
    expect becomes_true(15s, () => listed(unused) == ["Stair", "Heart", "Plus", "Tee", "Block"])
  })
}

test "the accepted tray says where each picture is, and only unused ones are searched and sorted"
    with test_tabs {
  play(() => {
    (bo, editor) = (joined("bo"), signed_in("admin"))
    stock = stocked(joined("ann"), editor)
    id = made_up(editor, 12, [stock.block, stock.tee, stock.stair])
    _ = accepted(bo, editor, "Mirrored", "..# .## ###")
    _ = accepted(bo, editor, "Framed", ".... #... ##.. ###.")
    _ = (accepted(bo, editor, "Gate", gate), sent(bo, "Waiting", block))
    tab = editor.open_tab("/desk?tray=accepted")
    expect tab.texts(css("tbody td:last-child")) == [
      "Issue 12, no. 3", "Unused", "Unused", "Issue 12, no. 2", "Issue 12, no. 1",
      "Same as issue 12, no. 3", "Same as issue 12, no. 3", "Unused",
    ]

    tab.click("Unused only")
    expect listed(tab) == ["Heart", "Plus", "Gate"]
    tab.click("Grade")
    expect listed(tab) == ["Gate", "Plus", "Heart"]
    tab.type("Search titles and authors", "ann")
    expect becomes_true(5s, () => listed(tab) == ["Plus", "Heart"])

    editor.send(Server.issues.take_out(id, stock.stair))
    tab.visit("/desk?tray=accepted&unused=true")
    expect listed(tab) == ["Stair", "Heart", "Plus", "Mirrored", "Framed", "Gate"]
    tab.click("Waiting 1")
    expect listed(tab) == ["Waiting"] and tab.count(css("thead th")) == 5
  })
}

test "the second page of unused puzzles goes on from the first" with test_tabs {
  play(() => {
    (ann, editor) = (joined("ann"), signed_in("admin"))
    ids = List.filled_by(13, at => accepted(ann, editor, "No. {at}", "## ".repeat(at + 2)))
    _ = made_up(editor, 12, [ids[0]])
    tab = editor.open_tab("/desk?tray=accepted&unused=true&page_size=10")
    tab.click("Next page")
    expect listed(tab) == ["No. 11", "No. 12"]
  })
}

test "puzzles go to the issue that was chosen, and to no other if that's deleted" with test_tabs {
  play(() => {
    editor = signed_in("admin")
    _ = stocked(joined("ann"), editor)
    (first, second) = (started(editor, 12), started(editor, 13))
    tab = editor.open_tab("/desk?tray=accepted")
    expect tab.count(css("tbody button")) == 0
    tab.type("Issue to add to", "Issue 12")
    tab.click("Add Tee to issue 12")
    expect titles_in(editor, first) == ["Tee"] and titles_in(editor, second).is_empty()
    expect tab.is_visible("Issue 12, no. 1")

    editor.send(Server.issues.delete(first, as_shown(editor, first)))
    wait(15s)
    expect tab.count(css("tbody button")) == 0 and tab.value("Issue to add to") == ""
  })
}

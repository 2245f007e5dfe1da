// Scenes in which an issue goes to press.
import calls { Edit }
import test_tabs { BrowserTab, css }
import server/scenarios { becomes_true, kill, start, wait }
import ../share/house_rules { HouseRules, scoring, usual_rules }
import ./helpers {
  accepted, as_shown, change_rules, credits_as_shown, grade_on, invited, joined, made_up,
  send_to_press, signed_in, started, steep_rules, stocked, titles_in, titles_on,
}
import ./issues
import ./main { play }
import ./puzzles

with scenarios

fn confirm_press(tab: BrowserTab) {
  tab.click("Go to press")
  tab.click("Send it to press")
}

test "an issue keeps the grades that it went to press with, and its puzzles keep their own"
    with test_tabs {
  play(() => {
    editor = signed_in("admin")
    stair_id = stocked(joined("ann"), editor).stair
    id = made_up(editor, 12, [stair_id])
    change_rules(editor, steep_rules)
    tab = editor.open_tab("/issues/{id}")
    row: List<Text> = ["1 Stair 3 × 3, by ann ★★★☆☆ Moderate · 29 pts"]
    expect tab.texts(css(".item")) == row
    expect grade_on(editor.open_tab("/puzzles/{stair_id}")) == :solved(11, 1)
    expect editor.open_tab("/desk?tray=accepted")
      .texts(css("tbody tr"))[0]
      .contains("★☆☆☆☆ Gentle · 11 pts")

    confirm_press(tab)
    change_rules(editor, usual_rules)
    kill()
    start([])
    tab.reload()
    expect tab.texts(css(".item")) == row and tab.count(css("main button")) == 0
    tab.click(css("nav a", text: "Issues"))
    expect tab.texts(css("tbody tr")) == ["Issue 12 1 Gone to press"]
    expect editor.open_tab("/desk?tray=accepted&issue={id}").count(css("tbody button")) == 0
  })
}

test "an issue that has gone to press can't be changed, and its pictures stay used" {
  play(() => {
    editor = signed_in("admin")
    stock = stocked(joined("ann"), editor)
    id = made_up(editor, 12, [stock.stair, stock.block])
    send_to_press(editor, id)
    (shown, refusal) = (as_shown(editor, id), "Issue 12 has gone to press, so it can't be changed.")
    changes = [
      Server.issues.add(id, stock.heart),
      Server.issues.move(id, shown, stock.block, 1),
      Server.issues.put_easiest_first(id, shown),
      Server.issues.take_out(id, stock.block),
      Server.issues.delete(id, shown),
      Server.issues.go_to_press(id, shown, credits_as_shown(editor, id)),
    ]
    for change in changes { expect editor.send(change) fails e and e.message == refusal }
    expect editor.send(Server.issues.renumber(id, Edit.of(12, 13))) fails e and e.message == refusal
    expect titles_in(editor, id) == ["Stair", "Block"]
    expect made_up(editor, 13, [stock.block]) fails e and e.message.contains("issue 12, no. 2")
  })
}

test "an issue can't go to press while it's empty or has a stuck puzzle" with test_tabs {
  play(() => {
    editor = signed_in("admin")
    stock = stocked(joined("ann"), editor)
    id = made_up(editor, 12, [stock.stair, stock.block])
    change_rules(editor, scoring(none, 2, 3))
    tab = editor.open_tab("/issues/{id}")
    tab.click("Easiest first")
    expect titles_on(tab) == ["Block", "Stair"]
    confirm_press(tab)
    expect tab.has_text(css("body"), "No. 2 gets stuck under the house rules")
    tab.click("Take out Stair")
    confirm_press(tab)
    expect tab.is_visible("Gone to press")

    tab.visit("/issues/{started(editor, 13)}")
    confirm_press(tab)
    expect tab.has_text(css("body"), "An empty issue can't go to press.")
  })
}

type Meddling = swap | add | take_out | renumber | change_rules

test "an issue doesn't go to press if it has changed since the editor was asked" with test_tabs {
  set_time_limit(2m)
  (meddling, delay) = (each(Meddling.all), each(0s, 15s))
  play(() => {
    (editor, (colleague, _)) = (signed_in("admin"), invited("eri", :editor))
    stock = stocked(joined("ann"), editor)
    id = made_up(editor, 12, [stock.stair, stock.block])
    tab = editor.open_tab("/issues/{id}")
    tab.click("Go to press")
    match meddling {
      :swap => colleague.send(Server.issues.move(id, as_shown(colleague, id), stock.block, 1))
      :add => colleague.send(Server.issues.add(id, stock.tee))
      :take_out => colleague.send(Server.issues.take_out(id, stock.block))
      :renumber => _ = colleague.send(Server.issues.renumber(id, Edit.of(12, 13)))
      :change_rules => change_rules(colleague, HouseRules { ..usual_rules, points_per_star: 61 })
    }

    // The screen behind the question may have followed the change by now.
    wait(delay)
    expect tab.texts(css("dialog h2, dialog bdi"))
      == ["Send issue 12 to press?", "Stair", "ann", "Block", "ann"]
    tab.click("Send it to press")
    expect not editor.send(Server.issues.one(id)).is_printed and tab.screen().contains("changed")
    confirm_press(tab)
    expect editor.send(Server.issues.one(id)).is_printed
  })
}

test "an author learns where their own puzzle was printed, once it has been" with test_tabs {
  play(() => {
    (ann, bo, editor) = (joined("ann"), joined("bo"), signed_in("admin"))
    stock = stocked(ann, editor)
    twin = accepted(ann, editor, "Twin", "### ### .##")
    id = made_up(editor, 12, [accepted(bo, editor, "Notch", "##. ### ###"), stock.heart])
    (shelf, screen) = (ann.open_tab("/"), ann.open_tab("/puzzles/{stock.heart}"))
    expect not shelf.screen().contains("issue") and not screen.screen().contains("issue")

    send_to_press(editor, id)
    expect becomes_true(15s, () => screen.is_visible("Printed in issue 12, no. 2"))
    expect shelf.texts(css(".printed")) == ["Printed in issue 12, no. 2"]
    expect shelf.has_text(css(".card:has(.printed)"), "Heart")
    expect ann.send(Server.puzzles.one(twin)).printed_in is none
    expect not "{shelf.received_text()}{screen.received_text()}".contains("Notch")
    expect bo.open_tab("/").is_visible("Printed in issue 12, no. 1")
  })
}

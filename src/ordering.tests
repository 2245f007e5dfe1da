// Scenes in which editors put an issue's puzzles in order.
import test_tabs { css }
import server/scenarios { wait }
import ../share/house_rules { scoring }
import ./helpers {
  as_shown, change_rules, invited, joined, made_up, move_by_keys, signed_in, stocked, titles_in,
  titles_on,
}
import ./issues
import ./main { play }

with scenarios

test "an editor sorts an issue, in which equals keep their order, and then moves a puzzle"
    with test_tabs {
  play(() => {
    editor = signed_in("admin")
    stock = stocked(joined("ann"), editor)
    id = made_up(editor, 12, [stock.heart, stock.tee, stock.stair, stock.plus])
    tab = editor.open_tab("/issues/{id}")
    tab.click("Easiest first")
    expect titles_on(tab) == ["Tee", "Plus", "Stair", "Heart"]
    move_by_keys(tab, "Heart", ["up", "up", "up"])
    tab.click("Take out Plus")
    expect titles_on(tab) == ["Heart", "Tee", "Stair"]
    expect tab.texts(css(".place")) == ["1", "2", "3"]

    editor.send(Server.issues.add(id, stock.plus))
    tab.reload()
    move_by_keys(tab, "Tee", ["down", "down"])
    expect titles_in(editor, id) == ["Heart", "Stair", "Plus", "Tee"]
    tab.click("Easiest first")
    expect titles_on(tab) == ["Plus", "Tee", "Stair", "Heart"]
  })
}

test "a stuck puzzle sorts last" {
  play(() => {
    editor = signed_in("admin")
    stock = stocked(joined("ann"), editor)
    id = made_up(editor, 12, [stock.heart, stock.stair, stock.block])
    change_rules(editor, scoring(none, 2, 3))
    editor.send(Server.issues.put_easiest_first(id, as_shown(editor, id)))
    expect titles_in(editor, id) == ["Block", "Heart", "Stair"]
  })
}

test "moves show at once on a slow line, and all of them are saved" with test_tabs {
  play(() => {
    editor = signed_in("admin")
    stock = stocked(joined("ann"), editor)
    id = made_up(editor, 12, [stock.heart, stock.tee, stock.stair])
    tab = editor.open_tab("/issues/{id}")
    tab.set_network(:late_request(10s))
    move_by_keys(tab, "Heart", ["down", "down"])
    move_by_keys(tab, "Stair", ["up"])
    expect titles_on(tab) == ["Stair", "Tee", "Heart"]
    expect titles_in(editor, id) == ["Heart", "Tee", "Stair"]
    tab.set_network(:ok)
    wait(1m)
    expect titles_in(editor, id) == ["Stair", "Tee", "Heart"]
  })
}

test "a screen that's out of date can't move, sort or delete, and takes out the right puzzle" {
  play(() => {
    (editor, (colleague, _)) = (signed_in("admin"), invited("eri", :editor))
    stock = stocked(joined("ann"), editor)
    id = made_up(editor, 12, [stock.heart, stock.tee, stock.stair])
    shown = as_shown(editor, id)
    for place in [0, 4] {
      expect editor.send(Server.issues.move(id, shown, stock.tee, place)) fails e
        and e.message == "This issue has no no. {place}."
    }

    colleague.send(Server.issues.move(id, shown, stock.stair, 1))
    late_calls = [
      Server.issues.move(id, shown, stock.heart, 2),
      Server.issues.put_easiest_first(id, shown),
      Server.issues.delete(id, shown),
    ]
    for call in late_calls {
      expect editor.send(call) fails e and e.code == "changed_elsewhere"
    }

    editor.send(Server.issues.take_out(id, stock.heart))
    expect titles_in(editor, id) == ["Stair", "Tee"]
  })
}

test "an editor is told of another's move before their sort undoes it" with test_tabs {
  play(() => {
    (editor, (colleague, _)) = (signed_in("admin"), invited("eri", :editor))
    stock = stocked(joined("ann"), editor)
    id = made_up(editor, 12, [stock.heart, stock.tee, stock.stair])
    tab = editor.open_tab("/issues/{id}")
    colleague.send(Server.issues.move(id, as_shown(colleague, id), stock.stair, 1))
    wait(15s)
    tab.click("Easiest first")
    expect titles_on(tab) == ["Stair", "Heart", "Tee"] and tab.screen().contains("changed")
    tab.click("Easiest first")
    expect titles_on(tab) == ["Tee", "Stair", "Heart"]
  })
}

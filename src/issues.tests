import json
import test_tabs { css }
import server/scenarios
import ./helpers { as_shown, joined, signed_in, started }
import ./main { play }

with scenarios

test "an editor starts, renumbers and deletes issues, which are listed highest first"
    with test_tabs {
  play(() => {
    tab = signed_in("admin").open_tab("/issues")
    expect tab.is_visible("No issue has been started yet.")
    for number in ["12", "9", "100"] {
      tab.type("Number", number)
      tab.click("Start an issue")
      expect tab.texts(css("h1")) == ["Issue {number}"]
      tab.click(css("nav a", text: "Issues"))
    }

    expect tab.texts(css(".row-link")) == ["Issue 100", "Issue 12", "Issue 9"]
    tab.click("Issue 9")
    tab.type("Number", "12")
    tab.click("Renumber")
    expect tab.is_visible("There's already an issue 12.")
    tab.type("Number", "9999")
    tab.click("Renumber")
    tab.click(css("nav a", text: "Issues"))
    tab.click("Issue 100")
    tab.click("Delete")
    tab.click("Delete it")
    expect tab.texts(css(".row-link")) == ["Issue 9999", "Issue 12"]
  })
}

test "an issue's number is from 1 to 9,999, and no other has it" {
  play(() => {
    editor = signed_in("admin")
    (_, second) = (started(editor, 12), started(editor, 13))
    expect started(editor, 12) fails e and e.message == "There's already an issue 12."
    expect editor.send(Server.issues.renumber(second, Edit.of(13, 12))) fails e
      and e.message == "There's already an issue 12."
    expect editor.send(Server.issues.renumber(second, Edit.of(13, 13))) == 13
    for (number, status) in [(0, 400), (1, 200), (9_999, 200), (10_000, 400)] {
      expect editor.post("/_calls/issues/start", json.fill(`{"number": ?}`, number)).status()
        == status
    }

    expect editor.send(Server.issues.list()).map(it => it.number) == [9_999, 13, 12, 1]
  })
}

test "a screen that's out of date can't renumber or delete an issue, or reach its successor" {
  play(() => {
    editor = signed_in("admin")
    id = started(editor, 12)
    (deleting, renumbering) =
      (Server.issues.delete(id, as_shown(editor, id)), Server.issues.renumber(id, Edit.of(12, 14)))
    _ = editor.send(Server.issues.renumber(id, Edit.of(12, 13)))
    expect editor.send(deleting) fails e and e.code == "changed_elsewhere"
    expect editor.send(renumbering) fails e and e.code == "changed_elsewhere"

    editor.send(Server.issues.delete(id, as_shown(editor, id)))
    _ = started(editor, 12)
    expect editor.send(deleting) fails e and e.kind is :not_found
    expect editor.send(renumbering) fails e and e.kind is :not_found
  })
}

test "a contributor has no link to the issues, and is refused if they go there" with test_tabs {
  play(() => {
    (ann, id) = (joined("ann"), started(signed_in("admin"), 12))
    expect not ann.open_tab("/").is_visible("Issues")
    expect ann.send(Server.issues.list()) fails e and e.kind is :forbidden
    expect ann.send(Server.issues.one(id)) fails e and e.kind is :forbidden
    expect started(ann, 13) fails e and e.kind is :forbidden
  })
}

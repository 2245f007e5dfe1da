// Scenes in which an author changes their name while their puzzle is in an issue.
import test_tabs { BrowserTab, css }
import server/scenarios { TestClient, becomes_true, kill, start, wait }
import ../share/grading { Grade }
import ../share/house_rules { scoring }
import ../share/samples { plus, stair }
import ./helpers {
  accepted, change_rules, flo_joined, joined, made_up, move_by_keys, rename, send_to_press, stocked,
  titles_on,
}
import ./main { play }
import ./pages
import ./issues

with scenarios

// Flo has made up issue 12 from Bo's Plus and then Ann's Stair.
data Desk { ann: TestClient, bo: TestClient, flo: TestClient, stair_id: Text, id: Text }

fn set_up() -> Desk {
  (ann, bo, flo) = (joined("ann", shown_as: "Ann"), joined("bo", shown_as: "Bo"), flo_joined())
  (plus_id, stair_id) = (accepted(bo, flo, "Plus", plus), accepted(ann, flo, "Stair", stair))
  id = made_up(flo, 12, [plus_id, stair_id])
  Desk { ann, bo, flo, stair_id, id }
}

// The issue's screen, its puzzle pages and its answer pages.
fn Desk.open_all(self) -> List<BrowserTab> {
  ["", "/puzzles", "/answers"].map(part => @flo.open_tab("/issues/{@id}{part}"))
}

fn all_credit(tabs: [BrowserTab], stair_to: Str, plus_to: Str = "Bo") -> Bool {
  tabs[0].texts(css(".item")) == [
    "1 Plus 3 × 3, by {plus_to} ★☆☆☆☆ Gentle · 8 pts",
    "2 Stair 3 × 3, by {stair_to} ★☆☆☆☆ Gentle · 11 pts",
  ]
    and tabs[1].texts(css("figcaption"))
      == ["1 By {plus_to} 3 × 3 ★☆☆☆☆", "2 By {stair_to} 3 × 3 ★☆☆☆☆"]
    and tabs[2].texts(css("figcaption")) == ["1 Plus By {plus_to}", "2 Stair By {stair_to}"]
}

test "an issue's screen and both sets of pages follow a new name" with test_tabs {
  play(() => {
    desk = set_up()
    tabs = desk.open_all()
    expect all_credit(tabs, stair_to: "Ann")
    rename(desk.ann, "Zelda")
    expect becomes_true(15s, () => all_credit(tabs, stair_to: "Zelda"))
  })
}

test "an issue keeps the names that it went to press with, and its puzzles don't" with test_tabs {
  play(() => {
    desk = set_up()
    rename(desk.ann, "Zelda")
    send_to_press(desk.flo, desk.id)
    rename(desk.ann, "Yuki")
    expect all_credit(desk.open_all(), stair_to: "Zelda")
    kill()
    start([])
    expect all_credit(desk.open_all(), stair_to: "Zelda")

    tab = desk.ann.open_tab("/puzzles/{desk.stair_id}")
    expect tab.is_visible("Printed in issue 12, no. 2")
    tab.click("Print proof")
    expect tab.is_visible("By Yuki")
  })
}

fn credits_asked_about(tab: BrowserTab) -> List<Text> { tab.texts(css("dialog li .credit")) }

test "an issue doesn't go to press with a name that its editor wasn't shown" with test_tabs {
  set_time_limit(2m)
  delay = each(0s, 15s)
  play(() => {
    desk = set_up()
    tabs = desk.open_all()
    tabs[0].click("Go to press")
    rename(desk.ann, "Zelda")

    // The screen behind the question may have followed the change by now.
    wait(delay)
    asked_about = credits_asked_about(tabs[0])
    tabs[0].click("Send it to press")
    expect not desk.flo.send(Server.issues.one(desk.id)).is_printed
    expect asked_about == ["By Bo", "By Ann"]
    expect tabs[0].screen().contains("This issue has changed")
    for pages in tabs[1..] {
      pages.reload()
      expect pages.is_visible("Not final")
    }

    tabs[0].click("Go to press")
    expect credits_asked_about(tabs[0]) == ["By Bo", "By Zelda"]
    tabs[0].click("Send it to press")
    expect tabs[0].is_visible("Gone to press")
    rename(desk.ann, "Ann")
    expect all_credit(desk.open_all(), stair_to: "Zelda")
  })
}

test "two authors who swap names stop the press, and are then printed with the new ones"
    with test_tabs {
  play(() => {
    desk = set_up()
    tab = desk.flo.open_tab("/issues/{desk.id}")
    tab.click("Go to press")
    rename(desk.ann, "Bo")
    rename(desk.bo, "Ann")
    tab.click("Send it to press")
    expect tab.screen().contains("an author has a new name") and tab.is_visible("Being made up")
    tab.click("Go to press")
    tab.click("Send it to press")
    expect tab.is_visible("Gone to press")
    expect all_credit(desk.open_all(), stair_to: "Bo", plus_to: "Ann")
  })
}

test "a name of over 50 characters is in smaller type on the answer pages" with test_tabs {
  play(() => {
    desk = set_up()
    rename(desk.bo, "猫".repeat(50))
    rename(desk.ann, "猫".repeat(51))
    tab = desk.flo.open_tab("/issues/{desk.id}/answers")
    expect tab.texts(css(".long-name")) == ["猫".repeat(51)]
  })
}

test "after a restart, only an issue that hasn't gone to press follows new names and rules" {
  play(() => {
    (ann, flo) = (joined("ann", shown_as: "Ann"), flo_joined())
    stock = stocked(ann, flo)
    (first, second) = (made_up(flo, 12, [stock.stair]), made_up(flo, 13, [stock.plus]))
    rename(ann, "Zelda")
    send_to_press(flo, first)
    change_rules(flo, scoring(1, 2, 9))
    rename(ann, "Yuki")
    kill()
    start([])
    expect credits_and_grades(flo, first) == [("Zelda", :solved(11, 1))]
    expect credits_and_grades(flo, second) == [("Yuki", :solved(20, 1))]
    send_to_press(flo, second)
    rename(ann, "Ann")
    expect credits_and_grades(flo, second) == [("Yuki", :solved(20, 1))]
  })
}

fn credits_and_grades(editor: TestClient, id: Str) -> List<(Text, Grade)> {
  editor.send(Server.issues.one(id)).items.map(item => (item.author, item.grade))
}

test "a new name doesn't stop a move, and only a credit that differs stops the press"
    with test_tabs {
  play(() => {
    (desk, cy) = (set_up(), joined("cy", shown_as: "Cy"))
    tab = desk.flo.open_tab("/issues/{desk.id}")
    rename(desk.ann, "Zelda")
    move_by_keys(tab, "Stair", ["up"])
    expect titles_on(tab) == ["Stair", "Plus"]
    tab.click("Go to press")
    expect credits_asked_about(tab) == ["By Zelda", "By Bo"]
    rename(desk.bo, "Robert")
    wait(15s)
    rename(desk.bo, "Bo")
    rename(cy, "Cyrus")
    tab.click("Send it to press")
    expect tab.is_visible("Gone to press")
    expect desk.flo.send(Server.pages.puzzles(desk.id)).teasers.map(it => it.author)
      == ["Zelda", "Bo"]
  })
}

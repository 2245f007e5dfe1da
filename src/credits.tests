// Scenes in which an author changes their name while their puzzle is in an issue.
import test_tabs { BrowserTab, css }
import server/scenarios { TestClient, becomes_true, kill, start, wait }
import ./account { joined }
import ./issue { accepted, made_up }
import ./main { play }
import ./names { flo_joined, rename }
import ./press { send_to_press }

with scenarios

// Flo has made up issue 12 from Bo's Plus and then Ann's Stair.
data Desk { ann: TestClient, flo: TestClient, stair: Text, id: Text }

fn set_up() -> Desk {
  (ann, bo, flo) = (joined("ann", shown_as: "Ann"), joined("bo", shown_as: "Bo"), flo_joined())
  (plus, stair) =
    (accepted(bo, flo, "Plus", ".#. ### .#."), accepted(ann, flo, "Stair", "#.. ##. ###"))
  id = made_up(flo, 12, [plus, stair])
  Desk { ann, flo, stair, id }
}

// The issue's screen, its puzzle pages and its answer pages.
fn Desk.open_all(self) -> List<BrowserTab> {
  ["", "/puzzles", "/answers"].map(part => @flo.open_tab("/issues/{@id}{part}"))
}

fn all_credit_stair_to(tabs: [BrowserTab], name: Str) -> Bool {
  tabs[0].texts(css(".item")) == [
    "1 Plus 3 × 3, by Bo ★☆☆☆☆ Gentle · 8 pts",
    "2 Stair 3 × 3, by {name} ★☆☆☆☆ Gentle · 11 pts",
  ]
    and tabs[1].texts(css("figcaption")) == ["1 By Bo 3 × 3 ★☆☆☆☆", "2 By {name} 3 × 3 ★☆☆☆☆"]
    and tabs[2].texts(css("figcaption")) == ["1 Plus By Bo", "2 Stair By {name}"]
}

test "an issue's screen and both sets of pages follow a new name" with test_tabs {
  play(() => {
    desk = set_up()
    tabs = desk.open_all()
    expect all_credit_stair_to(tabs, "Ann")
    rename(desk.ann, "Zelda")
    expect becomes_true(15s, () => all_credit_stair_to(tabs, "Zelda"))
  })
}

test "an issue keeps the names that it went to press with, and its puzzles don't" with test_tabs {
  play(() => {
    desk = set_up()
    rename(desk.ann, "Zelda")
    send_to_press(desk.flo, desk.id)
    rename(desk.ann, "Yuki")
    expect all_credit_stair_to(desk.open_all(), "Zelda")
    kill()
    start([])
    expect all_credit_stair_to(desk.open_all(), "Zelda")

    tab = desk.ann.open_tab("/puzzles/{desk.stair}")
    expect tab.is_visible("Printed in issue 12, no. 2")
    tab.click("Print proof")
    expect tab.is_visible("By Yuki")
  })
}

test "a new name doesn't stop an issue from going to press, and is the one that's printed"
    with test_tabs {
  delay = each(0s, 15s)
  play(() => {
    desk = set_up()
    tabs = desk.open_all()
    tabs[0].click("Go to press")
    rename(desk.ann, "Zelda")
    wait(delay)
    tabs[0].click("Send it to press")
    expect tabs[0].is_visible("Gone to press")
    expect becomes_true(15s, () => all_credit_stair_to(tabs, "Zelda"))
  })
}

// Scenes in which a contributor carries on while Save is waiting.
import test_tabs { BrowserTab, css }
import server/scenarios { TestClient, wait }
import ./account { joined }
import ./authoring { design, drafted }
import ./main { play }
import ./puzzle { Design, Title }
import ./puzzles { grid_on }
import ./quota { draft_many, too_many_saved }

with scenarios

fn draw_dot(author: TestClient) -> BrowserTab {
  tab = author.open_tab("/new")
  for side in ["Width", "Height"] { tab.type(side, "3") }
  tab.click("Row 1, column 1")
  tab.type("Title", "Dot")
  tab
}

fn design_on(tab: BrowserTab) -> Design {
  design(Title.of(tab.value("Title")) else "No title", grid_on(tab))
}

fn saved_designs(author: TestClient) -> List<Design> {
  author.send(Server.puzzles.mine(1)).puzzles.map(it => it.design)
}

// Unlike `click`, this goes ahead whether or not the square takes it.
fn press_on_square(tab: BrowserTab, x: Int, y: Int) {
  (bench, square) = (tab.bounding_box(css(".workbench")), tab.bounding_box(css("#square-{x}-{y}")))
  tab.point_at(css(".workbench"), square.x - bench.x + 9.0, square.y - bench.y + 9.0)
  tab.pointer_down()
}

fn try_to_tick(tab: BrowserTab, x: Int, y: Int) {
  press_on_square(tab, x, y)
  tab.pointer_up()
}

fn try_to_type(tab: BrowserTab, keys: [Str]) {
  tab.press_in("Title", "ctrl+a")
  for key in keys { tab.press(key) }
}

test "a new puzzle is saved as the screen showed it while Save waited" with test_tabs {
  set_time_limit(2m)
  is_offline = each(true, false)
  play(() => {
    ann = joined("ann")
    tab = draw_dot(ann)
    tab.set_network(if is_offline { :offline } else { :late_request(2s) })
    tab.click("Save")
    for (x, y) in [(0, 1), (1, 1), (0, 2), (1, 2), (2, 2)] { try_to_tick(tab, x, y) }
    try_to_type(tab, ["S", "t", "a", "i", "r"])
    shown = design_on(tab)
    tab.set_network(:ok)
    wait(20s)
    expect saved_designs(ann) == [shown] and shown == design("Dot", "#.. ... ...")
  })
}

test "a drawing can be drawn on again once its save has been refused" with test_tabs {
  set_time_limit(5m)
  play(() => {
    ann = joined("ann")
    _ = draft_many(ann, 500)
    tab = draw_dot(ann)
    tab.set_network(:offline)
    tab.click("Save")
    wait(5s)
    tab.set_network(:ok)
    wait(20s)
    expect tab.has_text(css("body"), too_many_saved)
    expect design_on(tab) == design("Dot", "#.. ... ...")
    tab.click("Row 2, column 1")
    tab.type("Title", "Post")
    expect design_on(tab) == design("Post", "#.. #.. ...")
  })
}

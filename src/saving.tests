// Scenes in which a contributor carries on while Save is waiting.
import test_tabs { BrowserTab, css }
import server/scenarios { TestClient, becomes_true, wait }
import ../share/samples { corner }
import ./helpers {
  acceptance, design, draft_many, drafted, grid_on, joined, saved_designs, sent, signed_in,
  too_many_saved,
}
import ./main { play }
import ./puzzle { Design, Title }
import ./puzzles

with scenarios

fn draw_dot(author: TestClient, address: Str = "/new") -> BrowserTab {
  tab = author.open_tab(address)
  for side in ["Width", "Height"] { tab.type(side, "3") }
  tab.click("Row 1, column 1")
  tab.type("Title", "Dot")
  tab
}

fn design_on(tab: BrowserTab) -> Design {
  design(Title.of(tab.value("Title")) else "No title", grid_on(tab))
}

// Unlike `click`, this goes ahead whether or not the square takes it.
fn press_on_square(tab: BrowserTab, x: Int, y: Int) {
  (bench, square) = (tab.bounding_box(css(".workbench")), tab.bounding_box(css("#square-{x}-{y}")))
  tab.point_at(css(".workbench"), square.x - bench.x + 9.0, square.y - bench.y + 9.0)
  tab.pointer_down()
}

fn try_to_tick(tab: BrowserTab, x: Int, y: Int) {
  press_on_square(tab, x, y)
  tab.pointer_up()
}

fn try_to_type(tab: BrowserTab, keys: [Str]) {
  tab.press_in("Title", "ctrl+a")
  for key in keys { tab.press(key) }
}

test "a new puzzle is saved as the screen showed it while Save waited" with test_tabs {
  set_time_limit(2m)
  is_offline = each(true, false)
  play(() => {
    ann = joined("ann")
    tab = draw_dot(ann)
    tab.set_network(if is_offline { :offline } else { :late_request(2s) })
    tab.click("Save")
    for (x, y) in [(0, 1), (1, 1), (0, 2), (1, 2), (2, 2)] { try_to_tick(tab, x, y) }
    try_to_type(tab, ["S", "t", "a", "i", "r"])
    shown = design_on(tab)
    tab.set_network(:ok)
    expect becomes_true(20s, () => tab.is_visible("Print proof"))
    expect saved_designs(ann) == [shown] and shown == design("Dot", "#.. ... ...")
  })
}

test "a drawing can be drawn on again once its save has been refused" with test_tabs {
  set_time_limit(5m)
  play(() => {
    ann = joined("ann")
    _ = draft_many(ann, 500)
    tab = draw_dot(ann)
    tab.set_network(:offline)
    tab.click("Save")
    wait(5s)
    tab.set_network(:ok)
    wait(20s)
    expect tab.has_text(css("body"), too_many_saved)
    expect design_on(tab) == design("Dot", "#.. ... ...")
    tab.click("Row 2, column 1")
    tab.type("Title", "Post")
    expect design_on(tab) == design("Post", "#.. #.. ...")
  })
}

test "a drawing can be rescued if its puzzle is accepted while Save waits" with test_tabs {
  play(() => {
    (ann, editor) = (joined("ann"), signed_in("admin"))
    id = sent(ann, "Corner", corner)
    tab = ann.open_tab("/puzzles/{id}/edit")
    tab.click("Mirror")
    tab.type("Title", "Mirrored")
    tab.set_network(:offline)
    tab.click("Save")
    editor.send(acceptance(editor, id))
    tab.set_network(:ok)
    wait(20s)
    tab.click("Save it as a new puzzle")
    expect saved_designs(ann) == [design("Mirrored", ".# ##"), design("Corner", corner)]
  })
}

type Attempt = tick | begin_stroke | press_space | undo | resize | invert | retitle | save_again

// A step would wait for a control that's inert.
fn is_in_reach(tab: BrowserTab, selector: Str) -> Bool { tab.count(css("[inert] {selector}")) == 0 }

fn make_attempt(tab: BrowserTab, attempt: Attempt) {
  match attempt {
    :tick => try_to_tick(tab, 1, 1)
    :begin_stroke => press_on_square(tab, 1, 1)
    :press_space => if is_in_reach(tab, "#square-1-1") { tab.press_in("Row 2, column 2", "space") }
    :undo => tab.press_in("Title", "ctrl+z")
    :resize => if is_in_reach(tab, "[aria-label=Width]") { tab.type("Width", "4") }
    :invert => if is_in_reach(tab, "[aria-label=Invert]") { tab.click("Invert") }
    :retitle => try_to_type(tab, ["O", "x"])
    :save_again => tab.press_in("Title", "enter")
  }
}

// Her one puzzle has to open as this, whether it's saved or has unsaved changes.
fn expect_to_keep(author: TestClient, tab: BrowserTab, shown: Design) {
  expect becomes_true(10s, () => tab.is_visible("Print proof"))
  [kept] = author.send(Server.puzzles.mine(1)).puzzles else panic("there should be one puzzle")
  expect tab.address() == "/puzzles/{kept.id}"
  tab.visit("/puzzles/{kept.id}/edit")
  expect design_on(tab) == shown
}

fn address_to_draw_at(author: TestClient, is_new: Bool) -> Text {
  if is_new { "/new" } else { "/puzzles/{drafted(author, "Sketch", ".. .#")}/edit" }
}

test "whatever is tried until a save has ended, what the screen last showed is kept"
    with test_tabs {
  set_time_limit(10m)
  (is_new, attempt) = (each(true, false), each(Attempt.all))

  // It waits for the save itself, and then for the screen that follows.
  slow_call = each("/authoring/", "/puzzles/one")
  play(() => {
    ann = joined("ann")
    tab = draw_dot(ann, address_to_draw_at(ann, is_new))
    tab.set_network(:late_reply(1s), only: "{slow_call}")
    tab.click("Save")
    make_attempt(tab, attempt)
    expect_to_keep(ann, tab, design_on(tab))
  })
}

test "a stroke that's under way when Save is pressed isn't shown as if it were being saved"
    with test_tabs {
  set_time_limit(2m)
  (is_new, is_lifted) = (each(true, false), each(true, false))
  play(() => {
    ann = joined("ann")
    tab = draw_dot(ann, address_to_draw_at(ann, is_new))
    tab.set_network(:late_reply(1s))
    tab.finger_down("Row 3, column 1", 9.0, 9.0)
    tab.press_in("Title", "enter")
    if is_lifted { tab.finger_up() }
    expect_to_keep(ann, tab, design_on(tab))
  })
}

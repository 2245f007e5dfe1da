// Scenes in which a contributor draws.
import calls { Seen }
import test_tabs { BrowserTab, css }
import server/scenarios { TestClient, becomes_true, wait }
import ../share/picture { Picture, sketch }
import ../share/samples { corner, stair }
import ./authoring
import ./helpers {
  acceptance, design, drafted, grid_on, joined, marked_on, redraw, sent, signed_in,
}
import ./main { play }
import ./puzzle { Title }
import ./puzzles

with scenarios

fn tick(tab: BrowserTab, row: Int, column: Int) { tab.click("Row {row}, column {column}") }

fn saved_picture(author: TestClient) -> Picture {
  author.send(Server.puzzles.mine(1)).puzzles[0].design.picture
}

fn open_editor(author: TestClient, picture: Str) -> BrowserTab {
  author.open_tab("/puzzles/{drafted(author, "Sketch", picture)}/edit")
}

test "a new puzzle is saved once, whatever the network does" with test_tabs {
  set_time_limit(5m)
  play(() => {
    ann = joined("ann")
    tab = ann.open_tab("/")
    tab.click("New puzzle")
    tab.type("Title", "Dot")
    tab.click("Save")
    expect tab.is_visible("Fill at least one square before you save.")
    tick(tab, 2, 3)
    tab.set_network(each(:lost_request(1), :lost_reply(1), :repeat(5s)))
    tab.click("Save")
    wait(45s)
    [saved] = ann.send(Server.puzzles.mine(1)).puzzles else panic("there should be one puzzle")
    expect saved.design.picture == Picture.drawn_by(10, 10, (x, y) => x == 2 and y == 1)
    expect tab.address() == "/puzzles/{saved.id}" and tab.is_visible("Dot")
  })
}

test "the clues and the grade follow each tick" with test_tabs {
  play(() => {
    ann = joined("ann")
    tab = open_editor(ann, "#. .#")
    expect tab.texts(css(".verdict")) == ["Stuck after 0 steps"]
      and tab.count(css(".unsettled")) == 4
    tick(tab, 2, 1)
    expect tab.texts(css(".row-clues li")) == ["1", "2"]
    expect tab.texts(css(".column-clues li")) == ["2", "1"]
    expect tab.texts(css(".verdict")) == ["7 points ★☆☆☆☆ Gentle"]
    tab.click("Save")
    expect saved_picture(ann) == sketch("#. ##")
    tab.click("My puzzles")
    expect not tab.is_visible("Go to your unsaved drawing")
  })
}

test "the canvas marks the squares that the solver can't settle" with test_tabs {
  play(() => {
    tab = open_editor(joined("ann"), "#.. ..# ... ###")
    expect marked_on(tab, "unsettled") == "*.* *.* ... ..."
  })
}

test "the keyboard draws too" with test_tabs {
  play(() => {
    tab = open_editor(joined("ann"), "#.. ...")
    tab.focus("Row 1, column 1")
    for key in ["space", "right", "right", "right", "down", "space"] { tab.press(key) }
    expect grid_on(tab) == "... ..#"
  })
}

test "a drag fills or clears every square that it crosses" with test_tabs {
  play(() => {
    tab = open_editor(joined("ann"), "..#.. ..... #####")
    tab.drag("Row 1, column 1", "Row 1, column 4")
    tab.drag("Row 3, column 5", "Row 3, column 3")
    expect grid_on(tab) == "####. ..... ##..."
  })
}

test "a finger taps one square, or paints several" with test_tabs {
  play(() => {
    tab = open_editor(joined("ann"), "... ..#")
    tab.tap("Row 2, column 1")
    tab.finger_down("Row 1, column 1", 10.0, 10.0)
    tab.finger_move("Row 1, column 3", 10.0, 10.0)
    tab.finger_up()
    expect grid_on(tab) == "### #.#"
  })
}

test "a drawing that isn't saved outlasts a reload, until it's discarded" with test_tabs {
  play(() => {
    tab = joined("ann").open_tab("/new")
    tick(tab, 2, 3)
    wait(2s)
    tab.reload()
    expect tab.is_checked("Row 2, column 3")
    tab.click("Discard drawing")
    tab.click("Discard it")
    tab.click("New puzzle")
    expect not tab.is_checked("Row 2, column 3")
  })
}

test "changes to a waiting puzzle are discarded only once its author confirms that" with test_tabs {
  play(() => {
    ann = joined("ann")
    id = sent(ann, "Stair", stair)
    tab = ann.open_tab("/puzzles/{id}")
    for button in ["Edit", "Mirror", "Discard changes", "Keep drawing"] { tab.click(button) }
    expect grid_on(tab) == "..# .## ###"
    wait(2s)
    for button in ["Discard changes", "Discard it"] { tab.click(button) }
    expect tab.address() == "/puzzles/{id}" and tab.is_visible("Waiting")
    expect saved_picture(ann) == sketch(stair)
    tab.click("My puzzles")
    expect not tab.is_visible("Go to your unsaved drawing")
  })
}

test "a drawing doesn't overwrite one from another device until its author says so" with test_tabs {
  play(() => {
    ann = joined("ann")
    id = drafted(ann, "Sketch", "#. ..")
    tab = ann.open_tab("/puzzles/{id}/edit")
    tick(tab, 1, 2)
    redraw(ann, id, "#.. #.. #..")
    tab.click("Save")
    expect saved_picture(ann) == sketch("#.. #.. #..")
    tab.click("Keep mine")
    tab.click("Save")
    expect saved_picture(ann) == sketch("## ..")
  })
}

test "an author who is editing a puzzle is told when it's accepted" with test_tabs {
  play(() => {
    (ann, editor) = (joined("ann"), signed_in("admin"))
    id = sent(ann, "Corner")
    tab = ann.open_tab("/puzzles/{id}")
    tab.click("Edit")
    tick(tab, 1, 2)
    editor.send(acceptance(editor, id))
    expect becomes_true(
      15s,
      () => tab.is_visible("This puzzle has been accepted, so it can't be changed."),
    )
    tab.visit("/puzzles/{id}")
    expect tab.is_visible("Accepted by Admin") and not tab.is_visible("Edit")
  })
}

test "each tool changes the whole picture, and can be undone" with test_tabs {
  play(() => {
    tab = open_editor(joined("ann"), "##. #.. ...")
    for (tool, expected) in [
      ("Move left", "#.# ..# ..."),
      ("Move right", ".## .#. ..."),
      ("Move up", "#.. ... ##."),
      ("Move down", "... ##. #.."),
      ("Mirror", ".## ..# ..."),
      ("Invert", "..# .## ###"),
      ("Clear", "... ... ..."),
    ] {
      tab.click(tool)
      expect grid_on(tab) == expected
      tab.click("Undo")
    }

    expect grid_on(tab) == "##. #.. ..." and tab.is_disabled("Undo")
  })
}

test "resizing keeps the top left corner, and the keys undo and redo it" with test_tabs {
  play(() => {
    tab = open_editor(joined("ann"), "#.# .##")
    tab.type("Width", "2")
    tab.type("Height", "3")
    expect grid_on(tab) == "#. .# .."
    for _ in 0..2 { tab.press_in("Row 1, column 1", "ctrl+z") }
    expect grid_on(tab) == "#.# .##" and tab.value("Width") == "3"
    tab.press("ctrl+shift+z")
    expect grid_on(tab) == "#. .#"
  })
}

test "a stuck puzzle is offered the one-square changes that solve it" with test_tabs {
  play(() => {
    tab = open_editor(joined("ann"), "#. .#")
    tab.click("Look for a one-square fix")
    wait(1s)
    expect tab.texts(css(".fix")) == [
      "Clear row 1, column 1 ★☆☆☆☆ Gentle · 5 pts",
      "Fill row 1, column 2 ★☆☆☆☆ Gentle · 7 pts",
      "Fill row 2, column 1 ★☆☆☆☆ Gentle · 7 pts",
      "Clear row 2, column 2 ★☆☆☆☆ Gentle · 5 pts",
    ]

    // Those were for the picture as it was.
    tab.click("Mirror")
    expect tab.count(css(".fix")) == 0
    tab.click("Look for a one-square fix")
    wait(1s)
    tab.click("Fill row 1, column 1")
    expect grid_on(tab) == "## #."
  })
}

test "a contributor is told if no one square would help" with test_tabs {
  play(() => {
    tab = open_editor(joined("ann"), "#... .#.. ..#. ...#")
    tab.click("Look for a one-square fix")
    wait(1s)
    expect tab.has_text(css(".fixes"), "No single square is enough.")
  })
}

test "a drawing isn't lost if its puzzle is accepted while it's being edited" with test_tabs {
  play(() => {
    (ann, editor) = (joined("ann"), signed_in("admin"))
    id = sent(ann, "Corner", corner)
    tab = ann.open_tab("/puzzles/{id}/edit")
    tick(tab, 1, 2)
    editor.send(acceptance(editor, id))
    wait(15s)
    tab.click("Save it as a new puzzle")
    expect saved_picture(ann) == sketch("## ##")
  })
}

type Whereabouts = still_drawing | reloaded | gone_elsewhere | closed_tab

test "a drawing can always be saved, whatever has become of its puzzle" with test_tabs {
  set_time_limit(5m)
  (is_deleted, whereabouts) = (each(false, true), each(Whereabouts.all))
  is_renamed = each(false, true)
  play(() => {
    (ann, editor) = (joined("ann"), signed_in("admin"))
    id = sent(ann, "Corner", corner)
    var tab = ann.open_tab("/puzzles/{id}/edit")
    tab.type("Width", "3")
    tab.click("Invert")
    if is_renamed { tab.type("Title", "階段") }
    wait(2s)
    if whereabouts is :gone_elsewhere { tab.click("My puzzles") }
    if whereabouts is :closed_tab { tab.close() }

    if is_deleted {
      ann.send(Server.authoring.delete(id, Seen.of(1)))
    } else {
      editor.send(acceptance(editor, id))
    }

    wait(15s)
    if whereabouts is :reloaded { tab.reload() }
    if whereabouts is :closed_tab { tab = ann.open_tab("/") }
    if tab.address() == "/" { tab.click("Go to your unsaved drawing") }
    tab.set_network(:lost_reply(1))
    tab.click("Save it as a new puzzle")
    wait(45s)

    title: Title = if is_renamed { "階段" } else { "Untitled" }
    drafts = ann.send(Server.puzzles.mine(1)).puzzles.filter(it => it.status is :draft)
    expect drafts.map(it => it.design) == [design(title, ".## ..#")]
    expect tab.address() == "/puzzles/{drafts[0].id}"
    tab.click("My puzzles")
    expect not tab.is_visible("Go to your unsaved drawing")
  })
}

test "a drawing that's unsaved in another tab is quoted as its squares" with test_tabs {
  play(() => {
    ann = joined("ann")
    tab = open_editor(ann, "#.. ##.")
    tab.click("Mirror")
    wait(2s)
    expect ann.open_tab(tab.address()).screen().contains("..#\n.##")
  })
}

test "pinching to zoom doesn't draw" with test_tabs {
  play(() => {
    tab = open_editor(joined("ann"), ".... .... .... #...")
    tab.finger_down("Row 2, column 2", 10.0, 10.0)
    tab.finger_down("Row 3, column 3", 10.0, 10.0, finger: 2)
    tab.finger_move("Row 1, column 1", 10.0, 10.0)
    tab.finger_move("Row 4, column 4", 10.0, 10.0, finger: 2)
    tab.finger_up()
    tab.finger_up(finger: 2)
    expect grid_on(tab) == ".... .... .... #..."
  })
}

test "a touch draws only if it's one finger, which is lifted" with test_tabs {
  set_time_limit(5m)
  (finger_count, is_lifted) = (each(1, 2, 3), each(true, false))
  play(() => {
    tab = open_editor(joined("ann"), "... ... ... ##.")
    for finger in 1..=finger_count {
      tab.finger_down("Row {finger}, column 1", 9.0, 9.0, finger: finger)
    }

    for finger in 1..=finger_count {
      tab.finger_move("Row {finger}, column 2", 9.0, 9.0, finger: finger)
    }

    if is_lifted {
      for finger in 1..=finger_count { tab.finger_up(finger: finger) }
    } else {
      tab.cancel_touch()
    }

    // The canvas has to work afterward too.
    tab.tap("Row 4, column 3")
    expect grid_on(tab)
      == if finger_count == 1 and is_lifted { "##. ... ... ###" } else { "... ... ... ###" }
  })
}

test "typing a size keeps all the squares that fit it" with test_tabs {
  play(() => {
    tab = open_editor(joined("ann"), "#################### ....................")

    // Typing 15 in a closed menu chooses 10 first.
    for width in ["10", "15"] { tab.type("Width", width) }
    expect grid_on(tab) == "############### ..............."
  })
}

test "a picture ends up the same, whatever sizes it passes through" with test_tabs {
  set_time_limit(2m)
  (width, height) = (each("2", "3", "6"), each("2", "3", "6"))
  play(() => {
    tab = open_editor(joined("ann"), "#.## .##. ##.# ####")
    for (side, size) in [("Width", width), ("Height", height), ("Width", "3"), ("Height", "5")] {
      tab.type(side, size)
    }

    expect grid_on(tab) == "#.# .## ##. ### ..."

    // Any other change makes the cut final.
    tab.click("Mirror")
    tab.type("Width", "4")
    expect grid_on(tab) == "#.#. ##.. .##. ###. ...."
  })
}

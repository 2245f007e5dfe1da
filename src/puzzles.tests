import test_tabs { css, open_tab }
import extra/data_table { Query }
import server/scenarios { anonymous, becomes_true, wait }
import ../share/house_rules { scoring, usual_rules }
import ../share/samples { carp, hook, pagoda, rain, slope, torii }
import ./helpers {
  acceptance, change_rules, drafted, grade_on, grid_on, join_by_form, joined, marked_on,
  sending_back, sent, signed_in,
}
import ./main { play }
import ./trays

with scenarios

test "a new contributor has no puzzles, and a visitor is asked to sign in" with test_tabs {
  play(() => {
    ann = joined("ann")
    expect ann.send(Server.puzzles.mine(1)).puzzles.is_empty()
    expect ann.open_tab("/").is_visible("You haven't drawn a puzzle yet")
    expect anonymous().send(Server.puzzles.mine(1)) fails e and e.kind is :signed_out
  })
}

test "someone joins as a contributor, and signing out clears every tab" with test_tabs {
  play(() => {
    tab = open_tab("/")
    join_by_form(tab, "ann")
    expect tab.is_visible("New puzzle") and not tab.is_visible("People")
    open_tab("/").click("Sign out")
    expect tab.is_visible("Sign in") and not tab.is_visible("New puzzle")
  })
}

test "the first screen has just the user's puzzles, with their pictures and grades" with test_tabs {
  play(() => {
    (ann, editor) = (joined("ann"), signed_in("admin"))
    editor.send(acceptance(editor, sent(ann, "Turned", "## .#")))
    wait(1m)
    _ = (drafted(ann, "Slope", slope), sent(joined("bo"), "Not hers"))
    tab = ann.open_tab("/")
    expect tab.texts(css(".gallery h2")) == ["Slope", "Turned"]
    expect tab.texts(css(".gallery .badge")) == ["Draft", "Accepted"]
    expect tab.texts(css(".gallery p")) == ["Stuck, 4 squares open", "★☆☆☆☆ Gentle · 7 pts"]
    expect tab.count(css(".gallery rect")) == 5 and tab.count(css("rect[x='1'][y='0']")) == 1
  })
}

test "a puzzle's screen has its clues, its solution and what makes up its score" with test_tabs {
  play(() => {
    ann = joined("ann")
    tab = ann.open_tab("/puzzles/{drafted(ann, "Hook", hook)}")
    expect tab.texts(css(".row-clues li")) == ["2 1", "3"]
    expect tab.texts(css(".column-clues li")) == ["1", "2", "1", "2"]
    expect grid_on(tab) == "##x# x###"
    expect tab.texts(css(".verdict")) == ["8 points ★☆☆☆☆ Gentle"]
    expect tab.texts(css(".breakdown li"))
      == ["Finished line 2 steps × 1 2", "Small gap 0 steps × 2 0", "Overlap 2 steps × 3 6"]
  })
}

// The server solves the puzzles in a list, and the page's JavaScript solves them on these screens.
test "the page and the server give a large picture the same grade" with test_tabs {
  set_time_limit(2m)
  (picture, rules, expected) = each(
    (torii, usual_rules, Grade.solved(201, 4)),
    (torii, scoring(99, 99, 99), Grade.solved(9_306, 5)),
    (carp, scoring(9, 5, 2), Grade.solved(328, 5)),
    (carp, scoring(1, none, 3), Grade.solved(152, 3)),
    (pagoda, usual_rules, Grade.stuck(8)),
  )
  play(() => {
    (ann, editor) = (joined("ann"), signed_in("admin"))
    change_rules(editor, rules)
    id = sent(ann, "Large", picture)
    expect ann.send(Server.puzzles.mine(1)).puzzles.map(it => it.grade) == [expected]
    expect editor.send(Server.trays.list(:waiting, Query {})).rows.map(it => it.grade) == [expected]
    for screen in ["", "/edit", "/proof"] {
      expect grade_on(ann.open_tab("/puzzles/{id}{screen}")) == expected
    }
  })
}

test "a stuck puzzle shows where, and is sent only after a warning" with test_tabs {
  play(() => {
    ann = joined("ann")
    tab = ann.open_tab("/puzzles/{drafted(ann, "Rain", rain)}")
    expect grid_on(tab) == ".x. .x. xxx ###"
    expect marked_on(tab, "unsettled") == "*.* *.* ... ..."
    expect marked_on(tab, "intended") == "*.. ..* ... ..."
    expect tab.is_visible("Draft 3 × 4, by ann, edited now")
    expect tab.is_visible("No allowed deduction settles 4 squares, in rows 1–2 and columns 1, 3.")
    tab.click("Send to the editor")
    expect ann.send(Server.puzzles.mine(1)).puzzles[0].status is :draft
    tab.click("Send anyway")
    expect tab.is_visible("Waiting")
  })
}

test "an author sends, withdraws, reads the editor's note and deletes" with test_tabs {
  play(() => {
    (ann, editor) = (joined("ann"), signed_in("admin"))
    id = sent(ann, "Corner")
    tab = ann.open_tab("/puzzles/{id}")
    tab.click("Withdraw")
    expect tab.is_visible("Draft")
    tab.click("Send to the editor")
    editor.send(sending_back(editor, id, "Too small"))
    expect becomes_true(15s, () => tab.is_visible("Sent back by Admin"))
      and tab.is_visible("Too small")
    tab.click("Delete")
    tab.click("Delete it")
    expect tab.address() == "/" and tab.is_visible("You haven't drawn a puzzle yet")
  })
}

test "a proof has the clues and an empty grid, and its answer only if that's asked for"
    with test_tabs {
  play(() => {
    ann = joined("ann")
    tab = ann.open_tab("/puzzles/{drafted(ann, "Hook", "##.# ....")}")
    tab.click("Print proof")
    expect tab.texts(css(".row-clues li")) == ["2 1", "0"] and grid_on(tab) == ".... ...."
    expect tab.count(css(".answer rect")) == 0
    tab.click("With its answer")
    expect tab.count(css(".answer rect")) == 3
  })
}

test "a contributor's oldest puzzles go on a second page" with test_tabs {
  play(() => {
    ann = joined("ann")
    for number in 1..=26 {
      _ = drafted(ann, "No. {number}")
      wait(1s)
    }

    tab = ann.open_tab("/?page=0")
    expect tab.count(css(".gallery h2")) == 24
    tab.click(css("main nav button", text: "2"))
    expect tab.texts(css(".gallery h2")) == ["No. 2", "No. 1"]
    expect ann.send(Server.puzzles.mine(Int.max_value())).page == 2
  })
}

// Scenes in which an editor decides on a puzzle.
import calls { Edit, Seen }
import test_tabs { css }
import server/scenarios { becomes_true, kill, start, wait }
import ../share/house_rules { scoring }
import ../share/samples { corner, slope, stair }
import ./authoring
import ./helpers {
  acceptance, change_rules, design, drafted, flo_joined, grid_on, invited, is_warned, joined,
  redraw, sending_back, sent, signed_in,
}
import ./main { play }
import ./puzzles

with scenarios

test "an editor accepts a puzzle, even if the reply is lost, and its author sees that"
    with test_tabs {
  play(() => {
    ann = joined("ann")
    address = "/puzzles/{sent(ann, "Corner")}"
    (authors, editors) = (ann.open_tab(address), signed_in("admin").open_tab(address))
    expect not authors.is_visible("Accept") and not editors.is_visible("Withdraw")
    editors.type("Note to its author", "For the May issue")
    editors.set_network(:lost_reply(1))
    editors.click("Accept")
    wait(45s)
    change_rules(signed_in("admin"), scoring(10, 20, 55))
    wait(15s)
    for tab in [authors, editors] {
      expect tab.texts(css(".verdict")) == ["7 points ★☆☆☆☆ Gentle"]
      expect tab.is_visible("Accepted by Admin") and tab.is_visible("For the May issue")
    }
  })
}

test "a stuck puzzle can only be sent back, which takes a note" with test_tabs {
  play(() => {
    tab = signed_in("admin").open_tab("/puzzles/{sent(joined("ann"), "Slope", slope)}")
    expect tab.is_disabled("Accept")
    tab.click("Send back")
    expect tab.has_text(css("body"), "Tell its author why you're sending it back.")
    tab.type("Note to its author", "It has two answers")
    tab.click("Send back")
    expect tab.is_visible("Sent back by Admin") and not tab.is_visible("Your decision")
  })
}

test "a puzzle that changes while it's open has to be looked at again" with test_tabs {
  play(() => {
    ann = joined("ann")
    id = sent(ann, "Corner")
    tab = signed_in("admin").open_tab("/puzzles/{id}")
    is_withdrawn_meanwhile = each(false, true)
    if is_withdrawn_meanwhile { ann.send(Server.authoring.withdraw(id)) }
    wait(20s)
    redraw(ann, id, "## #.")
    ann.send(Server.authoring.send(id, Seen.of(2)))
    expect becomes_true(15s, () => tab.is_disabled("Accept")) and grid_on(tab) == "## #x"
    expect tab.has_text(css(".alert"), "Its author has changed this puzzle")
    tab.click("I've looked at it again")
    tab.click("Accept")
    expect tab.is_visible("Accepted by Admin")
  })
}

test "a puzzle that's regraded while it's open has to be looked at again" with test_tabs {
  play(() => {
    editor = signed_in("admin")
    tab = editor.open_tab("/puzzles/{sent(joined("ann"), "Corner")}")
    tab.type("Note to its author", "Half a thought")
    change_rules(editor, scoring(10, 20, 55))
    expect becomes_true(15s, () => tab.is_disabled("Accept"))
    expect tab.has_text(css(".alert"), "The house rules have changed")
    expect tab.texts(css(".verdict")) == ["120 points ★★★☆☆ Moderate"]
    change_rules(editor, scoring(none, 2, 3))
    expect becomes_true(15s, () => tab.is_visible("Where it got stuck"))
    expect tab.value("Note to its author") == "Half a thought"
  })
}

test "an editor is warned of their own new title, but not of rules that were changed back"
    with test_tabs {
  play(() => {
    flo = flo_joined()
    tab = flo.open_tab("/puzzles/{sent(flo, "Stair", stair)}")
    for rules in [scoring(1, 2, 9), scoring(1, 2, 3)] { change_rules(flo, rules) }
    tab.reload()
    expect not is_warned(tab)
    tab.click("Edit")
    tab.type("Title", "Steps")
    tab.click("Save")
    expect is_warned(tab) and tab.has_text(css(".alert"), "Its author has changed this puzzle")
    tab.click("I've looked at it again")
    tab.click("Accept")
    expect tab.is_visible("Accepted by Flo")
  })
}

test "an author sees a note until the next decision" with test_tabs {
  play(() => {
    (ann, flo) = (joined("ann"), flo_joined())
    id = sent(ann, "Stair", stair)
    flo.send(sending_back(flo, id, "Too plain"))
    tab = ann.open_tab("/puzzles/{id}")
    tab.click("Send to the editor")
    expect tab.texts(css(".reply h2, .reply blockquote"))
      == ["An earlier note from Flo", "Too plain"]
    flo.send(acceptance(flo, id))
    expect becomes_true(15s, () => tab.is_visible("Accepted by Flo"))
    expect not tab.screen().contains("Too plain")
  })
}

test "an edit that overtakes an acceptance stops it" with test_tabs {
  play(() => {
    ann = joined("ann")
    id = sent(ann, "Corner")
    tab = signed_in("admin").open_tab("/puzzles/{id}")
    tab.set_network(:late_request(2s))
    tab.click("Accept")
    redraw(ann, id, "## #.")
    wait(5s)
    expect tab.is_visible("Its author has changed this puzzle since you opened it.")
    expect ann.send(Server.puzzles.one(id)).status is :waiting
  })
}

// A browser reloads a tab by itself, if it has put it aside to save memory.
test "a reload doesn't let a changed puzzle be accepted" with test_tabs {
  play(() => {
    ann = joined("ann")
    id = sent(ann, "Corner")
    tab = signed_in("admin").open_tab("/puzzles/{id}")
    redraw(ann, id, "## #.")
    tab.reload()
    expect tab.is_disabled("Accept")
  })
}

test "a puzzle that has changed since its proof was opened can't be accepted" with test_tabs {
  play(() => {
    ann = joined("ann")
    id = sent(ann, "Corner")
    tab = signed_in("admin").open_tab("/puzzles/{id}/proof")
    redraw(ann, id, "## #.")
    tab.click("Back")
    expect tab.is_disabled("Accept")
  })
}

test "a proof that was opened is remembered through a sign-out and a restart, on any device"
    with test_tabs {
  play(() => {
    ann = joined("ann")
    id = sent(ann, "Corner")
    signed_in("admin").open_tab("/puzzles/{id}/proof", browser: "office").click("Sign out")
    redraw(ann, id, "## #.")
    kill()
    start([])

    editor = signed_in("admin")
    tab = editor.open_tab("/puzzles/{id}", browser: "phone")
    expect is_warned(tab) and tab.has_text(css(".alert"), "Its author has changed this puzzle")
    for decision in [acceptance(editor, id), sending_back(editor, id, "Too plain")] {
      expect editor.send(decision) fails e and e.message.contains("author has changed this")
    }

    tab.click("I've looked at it again")
    tab.click("Accept")
    expect tab.is_visible("Accepted by Admin")
  })
}

test "one editor's look doesn't count for another" with test_tabs {
  play(() => {
    (ann, first) = (joined("ann"), signed_in("admin"))
    ((second, _), (third, _)) = (invited("eri", :editor), invited("jun", :editor))
    id = sent(ann, "Corner")
    firsts = first.open_tab("/puzzles/{id}")
    second.open_tab("/puzzles/{id}").close()
    _ = ann.send(
      Server.authoring.revise(id, Edit.of(design("Corner", corner), design("Nook", corner)))
    )
    wait(15s)
    firsts.click("I've looked at it again")
    expect not is_warned(firsts)
    expect is_warned(second.open_tab("/puzzles/{id}"))
    expect not is_warned(third.open_tab("/puzzles/{id}"))
  })
}

type Change = nothing | picture | title | rules
type Detour = stay | reload | desk_and_reload | other_puzzle | storage_full

test "however an editor gets to the decision, they're stopped just if something has changed"
    with test_tabs {
  set_time_limit(5m)
  (first_screen, change, detour) = (each("", "/proof"), each(Change.all), each(Detour.all))
  play(() => {
    (ann, editor) = (joined("ann"), signed_in("admin"))
    id = sent(ann, "Corner")
    _ = drafted(editor, "Another")
    tab = editor.open_tab("/rules")
    tab.set_storage_full(detour is :storage_full)
    tab.visit("/puzzles/{id}{first_screen}")
    if detour is :other_puzzle | :storage_full {
      tab.click("My puzzles")
      tab.click(css(".gallery a"))
    }

    if detour is not :stay | :reload { tab.click("Desk (1)") }

    renaming = Edit.of(design("Corner", corner), design("Nook", corner))
    match change {
      :nothing => {}
      :picture => redraw(ann, id, "## #.")
      :title => _ = ann.send(Server.authoring.revise(id, renaming))
      :rules => change_rules(editor, scoring(10, 20, 55))
    }

    if detour is :reload | :desk_and_reload { tab.reload() }
    wait(15s)
    if tab.address() == "/desk" { tab.click(css(".entry")) }
    if tab.address().ends_with("/proof") { tab.click("Back") }

    has_changed = change is not :nothing
    expect tab.is_disabled("Accept") == has_changed and tab.is_disabled("Send back") == has_changed
    if has_changed { tab.click("I've looked at it again") }
    if detour is :reload { tab.reload() }
    tab.click("Accept")
    expect ann.send(Server.puzzles.one(id)).status is :accepted
  })
}

import calls { Edit, Seen }
import tasks
import test_tabs { css }
import server/backend { fake_user }
import server/saved_state
import server/scenarios { TestClient, kill, start, wait }
import ../share/samples { corner, slope }
import ./authoring
import ./helpers {
  acceptance, design, draft_many, drafted, holding, joined, redraw, sending_back, sent, signed_in,
  too_many_saved,
}
import ./main { play }
import ./puzzles
import ./trays

with scenarios

const too_many_waiting =
  "You can have at most 20 puzzles waiting. Withdraw one, or wait for an editor's answer."

fn send_many(author: TestClient, count: Size) -> List<Text> {
  List.filled_by(count, number => sent(author, "No. {number}"))
}

test "a 21st puzzle can't be sent until one of the 20 has left the queue" with test_tabs {
  is_editor = each(false, true)
  play(() => {
    (bo, editor) = (joined("bo"), signed_in("admin"))
    ann = if is_editor { signed_in("admin") } else { joined("ann") }
    ids = send_many(ann, 20)
    tab = ann.open_tab("/puzzles/{drafted(ann, "One more")}")
    tab.click("Send to the editor")
    expect tab.has_text(css("body"), too_many_waiting) and tab.is_visible("Draft")
    _ = sent(bo, "Another")

    // Neither of these is one more.
    ann.send(Server.authoring.send(ids[0], Seen.of(1)))
    redraw(ann, ids[0], slope)

    editor.send(sending_back(editor, ids[1], "Too plain"))
    wait(15s)
    tab.click("Send to the editor")
    expect tab.is_visible("Waiting")

    kill()
    start([])
    expect ann.send(Server.authoring.send(ids[1], Seen.of(1))) fails e
      and e.message == too_many_waiting
  })
}

test "a 501st puzzle can't be saved until one is accepted, and its drawing is kept" with test_tabs {
  set_time_limit(5m)
  play(() => {
    (ann, editor) = (joined("ann"), signed_in("admin"))
    editor.send(sending_back(editor, sent(ann, "Returned"), "Too plain"))
    (waiting, ids) = (sent(ann, "Waiting"), draft_many(ann, 498))
    tab = ann.open_tab("/new")
    tab.type("Title", "Dot")
    tab.press_in("Row 2, column 3", "space")
    tab.click("Save")
    expect tab.has_text(css("body"), too_many_saved) and tab.is_checked("Row 2, column 3")

    // She may go and look for one to delete.
    wait(2s)
    tab.click("My puzzles")
    tab.reload()
    tab.click("Go to your unsaved drawing")
    expect tab.is_checked("Row 2, column 3") and tab.value("Title") == "Dot"

    redraw(ann, ids[0], slope)
    _ = drafted(joined("bo"), "Another")
    editor.send(acceptance(editor, waiting))
    wait(15s)
    tab.click("Save")
    expect tab.is_visible("Draft") and tab.is_visible("Dot")
    expect drafted(ann, "One more") fails e and e.message == too_many_saved
  })
}

test "a drawing whose puzzle has gone is kept while there's no room for it" with test_tabs {
  set_time_limit(5m)
  play(() => {
    ann = joined("ann")
    ids = draft_many(ann, 500)
    tab = ann.open_tab("/puzzles/{ids[0]}/edit")
    tab.click("Mirror")
    wait(2s)
    ann.send(Server.authoring.delete(ids[0], Seen.of(1)))
    _ = drafted(ann, "In its place")
    wait(15s)
    tab.click("Save it as a new puzzle")
    expect tab.has_text(css("body"), too_many_saved)
    ann.send(Server.authoring.delete(ids[1], Seen.of(1)))
    wait(15s)
    tab.click("Save it as a new puzzle")
    expect ann.send(Server.puzzles.mine(1)).puzzles[0].design == design("Untitled", ".# ##")
  })
}

test "of the puzzles that are sent at the same moment, only those that fit go through" {
  set_time_limit(5m)
  play(() => {
    ann = joined("ann")
    (_, ids) = (send_many(ann, 18), draft_many(ann, 5))
    replies = simulate(only: [], () => {
      tasks.map(ids, id => ann.post_call(Server.authoring.send(id, Seen.of(1))))
    })

    expect replies.map(reply => reply.status()).sorted() == [200, 200, 400, 400, 400]
    expect signed_in("admin").send(Server.trays.count(:waiting)) == 20
  })
}

test "of the puzzles that are saved at the same moment, only those that fit go through" {
  set_time_limit(5m)
  play(() => {
    ann = joined("ann")
    _ = draft_many(ann, 498)
    creating = Server.authoring.create(design("Corner", corner))
    replies = tasks.map([1, 2, 3, 4, 5], _ => ann.post_call(creating))
    expect replies.map(reply => reply.status()).sorted() == [200, 200, 400, 400, 400]
  })
}

// Only an earlier release could have saved so many, so this calls the exports directly.
test "someone who's over both limits can still edit, withdraw and delete" {
  var db = holding(30, 600), tx = saved_state.fake_tx("ann", Moment.epoch())
  ann = fake_user("ann")
  for turn in 0..4 {
    before = copy db
    match turn {
      0 => _ = authoring.revise(
        ann,
        tx.now,
        edit db,
        "0",
        Edit.of(design("Corner", corner), design("Slope", slope)),
      )
      1 => authoring.send(ann, tx.now, edit db, "1", Seen.of(1))
      2 => authoring.withdraw(ann, edit db, "2")
      else => authoring.delete(ann, edit db, "3", Seen.of(1))
    }

    saved_state.run_rules(before, db, edit tx)
    expect tx.broken_rule is none
  }

  expect (waiting_count(db, "ann"), unaccepted_count(db, "ann")) == (28, 629)
  expect authoring.send(ann, tx.now, edit db, "2", Seen.of(1)) fails _
}

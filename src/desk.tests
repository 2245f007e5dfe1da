import calls { Edit }
import tasks
import server/scenarios { anonymous, wait }
import ../share/house_rules { scoring }
import ../share/samples { block, corner, slope }
import ./authoring
import ./helpers {
  acceptance, change_rules, design, invited, joined, redraw, sending_back, sent, signed_in,
}
import ./main { play }
import ./puzzles

with scenarios

test "an accepted puzzle is locked, and keeps its grade when the others are regraded" {
  play(() => {
    (ann, editor) = (joined("ann"), signed_in("admin"))
    id = sent(ann, "First")
    editor.send(acceptance(editor, id))
    expect redraw(ann, id, slope) fails e and e.message.contains("has been accepted")
    expect ann.send(Server.authoring.withdraw(id)) fails e and e.kind is :forbidden
    expect ann.send(Server.authoring.send(id, Seen.of(1))) fails e and e.kind is :forbidden
    expect ann.send(Server.authoring.delete(id, Seen.of(1))) fails e and e.kind is :forbidden
    expect editor.send(sending_back(editor, id, "No")) fails e
      and e.message.contains("already been accepted")

    wait(1m)
    _ = sent(ann, "Second")
    change_rules(editor, scoring(10, 20, 55))
    expect ann.send(Server.puzzles.mine(1)).puzzles.map(it => it.grade)
      == [:solved(120, 3), :solved(7, 1)]
  })
}

test "a puzzle that needs a guess, or a deduction that isn't allowed, can't be accepted" {
  play(() => {
    (ann, editor) = (joined("ann"), signed_in("admin"))
    expect editor.send(acceptance(editor, sent(ann, "Slope", slope))) fails e
      and e.message.contains("don't settle every square")
    change_rules(editor, scoring(none, 2, 3))
    expect editor.send(acceptance(editor, sent(ann, "Corner"))) fails e
      and e.message.contains("don't settle every square")
  })
}

test "no decision is taken on a puzzle that changed after it was opened, even if it changed back" {
  play(() => {
    (ann, editor) = (joined("ann"), signed_in("admin"))
    id = sent(ann, "Corner")
    decisions = [acceptance(editor, id), sending_back(editor, id, "Too small")]
    for picture in [block, corner] {
      redraw(ann, id, picture)
      for decision in decisions {
        expect editor.send(decision) fails e and e.message.contains("author has changed this")
      }
    }

    editor.send(acceptance(editor, id))
  })
}

test "a puzzle isn't accepted with a score that the editor didn't see" {
  play(() => {
    (editor, (colleague, _)) = (signed_in("admin"), invited("eri", :editor))
    accepting = acceptance(editor, sent(joined("ann"), "Corner"))
    change_rules(colleague, scoring(10, 20, 55))
    expect editor.send(accepting) fails e and e.message.contains("house rules have changed")
  })
}

test "a puzzle is sent back with a note, and has to be sent again to be accepted" {
  play(() => {
    (ann, editor) = (joined("ann"), signed_in("admin"))
    id = sent(ann, "Corner")
    expect editor.send(sending_back(editor, id, " ")) fails e and e.message.contains("why")
    editor.send(sending_back(editor, id, "Too small"))
    expect editor.send(acceptance(editor, id)) fails e
      and e.message.contains("already been sent back")
    ann.send(Server.authoring.send(id, Seen.of(1)))
    expect ann.send(Server.puzzles.one(id)).reply?.note == "Too small"
    editor.send(acceptance(editor, id))
  })
}

test "a note has up to 1,000 characters, and a wide space isn't one" {
  expect Note.of("良".repeat(1_000)) is not none and Note.of("良".repeat(1_001)) is none
  play(() => {
    (id, editor) = (sent(joined("ann"), "Corner"), signed_in("admin"))
    expect editor.send(sending_back(editor, id, "\u{3000}")) fails e and e.message.contains("why")
  })
}

test "a space with no width isn't a note" {
  play(() => {
    (id, editor) = (sent(joined("ann"), "Corner"), signed_in("admin"))
    expect editor.send(sending_back(editor, id, "\u{200b}")) fails e and e.message.contains("why")
  })
}

test "only an editor decides" {
  play(() => {
    ann = joined("ann")
    id = sent(ann, "Corner")
    for decision in [acceptance(ann, id), sending_back(ann, id, "No")] {
      expect ann.send(decision) fails e and e.kind is :forbidden
      expect anonymous().send(decision) fails e and e.kind is :signed_out
    }
  })
}

test "when an edit and two acceptances race, exactly one is saved" {
  racers = each([0, 1, 2], [0, 2, 1], [1, 0, 2], [1, 2, 0], [2, 0, 1], [2, 1, 0])
  play(() => {
    (ann, editor, (colleague, _)) = (joined("ann"), signed_in("admin"), invited("eri", :editor))
    id = sent(ann, "Corner")
    accepting = acceptance(editor, id)
    editing = Server.authoring.revise(id, Edit.of(design("Corner", corner), design("Block", block)))
    simulate(only: [], () => {
      replies = tasks.map(racers, racer => match racer {
        0 => editor.post_call(accepting)
        1 => ann.post_call(editing)
        else => colleague.post_call(accepting)
      })

      expect replies.count(reply => reply.status() == 200) == 1
      saved = ann.send(Server.puzzles.one(id))
      expect (saved.status is :accepted) == (saved.design.title == "Corner")
    })
  })
}

import json
import server/scenarios { kill, start }
import ../share/samples { corner, slope }
import ./helpers { design, drafted, joined, redraw, sent, signed_in }
import ./main { play }
import ./puzzles

with scenarios

test "a puzzle is saved once, even if it's sent again after the server is killed" {
  play(() => {
    ann = joined("ann")
    same_call = ann.with_header("idempotency-key", "k1")
    id = drafted(same_call, "片隅")
    kill()
    start([])
    expect drafted(same_call, "片隅") == id
    expect ann.send(Server.puzzles.mine(1)).puzzles.size == 1
    expect ann.send(Server.puzzles.one(id)).design == design("片隅", corner)
  })
}

test "a blank picture isn't saved" {
  play(() => {
    ann = joined("ann")
    expect drafted(ann, "Snow", ".. ..") fails e and e.message.contains("Fill at least one")
    expect redraw(ann, drafted(ann, "Corner"), ".. ..") fails e
      and e.message.contains("Fill at least one")
  })
}

test "a title has up to 60 characters" {
  play(() => {
    ann = joined("ann")
    for (length, is_saved) in [(0, false), (60, true), (61, false)] {
      body = json.fill(`{"design": {"title": ?, "picture": ?}}`, "絵".repeat(length), corner)
      expect ann.post("/_calls/authoring/create", body).status() == if is_saved { 200 } else { 400 }
    }
  })
}

test "a screen that's out of date can't send, delete or overwrite a newer version" {
  play(() => {
    ann = joined("ann")
    id = drafted(ann, "Corner")
    redraw(ann, id, corner)
    expect ann.send(Server.puzzles.one(id)).version.revision == 1
    redraw(ann, id, slope)
    renaming =
      Server.authoring.revise(id, Edit.of(design("Corner", corner), design("Nook", corner)))
    expect ann.send(renaming) fails e and e.code == "changed_elsewhere"
    expect ann.send(Server.authoring.send(id, Seen.of(1))) fails e and e.code == "changed_elsewhere"
    expect ann.send(Server.authoring.delete(id, Seen.of(1))) fails e
      and e.code == "changed_elsewhere"
    ann.send(Server.authoring.delete(id, Seen.of(2)))
    expect ann.send(Server.puzzles.mine(1)).puzzles.is_empty()
  })
}

test "an editor sees a puzzle only while it's sent, and another contributor never does" {
  play(() => {
    (ann, bo, editor) = (joined("ann"), joined("bo"), signed_in("admin"))
    id = drafted(ann, "Corner")
    expect editor.send(Server.puzzles.one(id)) fails e and e.kind is :not_found
    ann.send(Server.authoring.send(id, Seen.of(1)))
    expect editor.send(Server.puzzles.one(id)).author == "ann"
    expect bo.send(Server.puzzles.one(id)) fails e and e.kind is :not_found
    expect bo.send(Server.puzzles.mine(1)).puzzles.is_empty()
    ann.send(Server.authoring.withdraw(id))
    expect editor.send(Server.puzzles.one(id)) fails e and e.kind is :not_found
  })
}

test "nobody else can change a puzzle, not even an editor" {
  play(() => {
    id = sent(joined("ann"), "Corner")
    change = Edit.of(design("Corner", corner), design("Mine", corner))
    for (other, reason) in [(joined("bo"), "isn't here"), (signed_in("admin"), "Only its author")] {
      expect other.send(Server.authoring.design_to_edit(id)) fails e and e.message.contains(reason)
      expect other.send(Server.authoring.revise(id, change)) fails e and e.message.contains(reason)
      expect other.send(Server.authoring.send(id, Seen.of(1))) fails e
        and e.message.contains(reason)
      expect other.send(Server.authoring.withdraw(id)) fails e and e.message.contains(reason)
      expect other.send(Server.authoring.delete(id, Seen.of(1))) fails e
        and e.message.contains(reason)
    }
  })
}

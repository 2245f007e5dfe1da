// Scenes in which editors open a puzzle in many places, compared with a plain model of NOTES.md.
import calls { Edit, Seen }
import json
import random
import test_server
import test_tabs { css }
import server/scenarios { TestClient, kill, start, stored_rows, wait }
import ../share/house_rules { scoring }
import ./authoring
import ./desk
import ./helpers {
  acceptance, change_rules, design, invited, is_warned, joined, redraw, sending_back, sent,
  signed_in,
}
import ./main { play }
import ./puzzle { Design }
import ./puzzles

with scenarios

test "a puzzle isn't shown to an editor until its opening has been saved" with test_tabs {
  screen = each("", "/proof")
  play(() => {
    id = sent(joined("ann"), "Corner")
    tab = signed_in("admin").open_tab("/rules")
    tab.set_network(:lost_request(test_server.every_time))
    tab.visit("/puzzles/{id}{screen}")
    wait(1m)
    expect tab.is_visible("This puzzle couldn't be opened.") and tab.count(css(".row-clues")) == 0
    tab.set_network(:ok)
    tab.click("Try again")
    expect tab.texts(css(".row-clues li")) == ["1", "2"]
  })
}

test "an editor is warned of what was reworked in private after they sent it back" with test_tabs {
  play(() => {
    (ann, editor) = (joined("ann"), signed_in("admin"))
    id = sent(ann, "Corner")
    editor.open_tab("/puzzles/{id}/proof").close()
    editor.send(sending_back(editor, id, "Too plain"))
    redraw(ann, id, "## #.")
    ann.send(Server.authoring.send(id, Seen.of(2)))
    expect is_warned(editor.open_tab("/puzzles/{id}", browser: "phone"))
  })
}

test "looking again counts only for the version that was shown" {
  play(() => {
    (ann, editor) = (joined("ann"), signed_in("admin"))
    id = sent(ann, "Corner")
    editor.send(Server.desk.open(id, none))
    redraw(ann, id, "## #.")
    looking = Server.desk.look_again(id, Seen.of(editor.send(Server.puzzles.one(id)).version))
    redraw(ann, id, "## .#")
    expect editor.send(looking) fails e and e.code == "changed_elsewhere"
    editor.send(Server.desk.open(id, none))
    expect editor.send(acceptance(editor, id)) fails e and e.message.contains("since you opened")
  })
}

test "an opening that an earlier release kept in the tab still counts" with test_tabs {
  play(() => {
    (ann, editor) = (joined("ann"), signed_in("admin"))
    id = sent(ann, "Corner")
    tab = editor.open_tab("/rules")
    version = json.encode(editor.send(Server.puzzles.one(id)).version)
    tab.store(:session, "openings", `{"by_id":{"` + id + `":` + version + "}}")
    redraw(ann, id, "## #.")
    tab.visit("/puzzles/{id}")
    expect is_warned(tab) and is_warned(editor.open_tab("/puzzles/{id}", browser: "phone"))
  })
}

test "a puzzle's openings are deleted with it, and no other's are" {
  play(() => {
    (ann, editor) = (joined("ann"), signed_in("admin"))
    (deleted, kept) = (sent(ann, "Deleted"), sent(ann, "Kept"))
    for id in [deleted, kept] { editor.send(Server.desk.open(id, none)) }
    ann.send(Server.authoring.delete(deleted, Seen.of(1)))
    expect stored_rows("openings").size == 1
    expect editor.send(Server.puzzles.one(kept)).opened?.revision == 1
  })
}

type Event =
  | open_screen
  | open_proof
  | open_while_saves_are_lost
  | look_again
  | redraw
  | rename
  | change_rules
  | withdraw_and_send
  | send_back_and_send
  | restart

// An editor's look is the number of changes that there had been by then.
data Model { change_count: Int = 0, looks: Map<Text, Int> = Map() }

fn Model.see(edit self, editor: Str) {
  if not @looks.has(editor) { @looks[editor] = @change_count }
}

fn Model.warns(self, editor: Str) -> Bool {
  @looks.get(editor) is some(count) and count != @change_count
}

test "an editor is stopped just if a puzzle has changed since it was shown to them anywhere" (
  seed: u32,
) with test_tabs {
  set_time_limit(5m)
  var events: List<Event> = Event.all, generator = random.new(seed)
  generator.shuffle(edit events)
  play(() => {
    (ann, editors) = (joined("ann"), ["eri", "jun"])
    for name in editors { _ = invited(name, :editor) }
    id = sent(ann, "Corner")
    var model = Model {}
    for event in events {
      take_turn(event, ann, editors[generator.below(2)], id, edit model)

      // The server has to refuse them too, whatever their page sends.
      for name in editors.filter(it => model.warns(it)) {
        editor = signed_in(name)
        for decision in [acceptance(editor, id), sending_back(editor, id, "No")] {
          expect editor.send(decision) fails e and e.message.contains("since you opened")
        }
      }
    }

    for name in editors {
      tab = signed_in(name).open_tab("/puzzles/{id}", browser: "{name}'s last")
      expect is_warned(tab) == model.warns(name)
      tab.close()
    }
  })
}

// The editor signs in afresh, on a device that they haven't used before.
fn take_turn(event: Event, ann: TestClient, name: Str, id: Str, edit model: Model) {
  (editor, admin, device) = (signed_in(name), signed_in("admin"), event.name)
  was = ann.send(Server.puzzles.one(id)).design
  match event {
    :open_screen | :look_again => {
      tab = editor.open_tab("/puzzles/{id}", browser: device)
      model.see(name)
      expect is_warned(tab) == model.warns(name)
      if event is :look_again and model.warns(name) {
        tab.click("I've looked at it again")
        model.looks[name] = model.change_count
        expect not is_warned(tab)
      }

      tab.close()
    }
    :open_proof => {
      tab = editor.open_tab("/puzzles/{id}/proof", browser: device)
      expect tab.is_visible("By ann")
      model.see(name)
      tab.click("Sign out")
      tab.close()
    }
    :open_while_saves_are_lost => {
      tab = editor.open_tab("/desk", browser: device)
      tab.set_network(:lost_request(test_server.every_time), optional: true)
      tab.click(css(".entry"))
      wait(1s)
      if tab.count(css(".row-clues")) > 0 { model.see(name) }
      tab.close()
    }
    :redraw | :rename => {
      now = if event is :redraw {
        design(was.title, "## #.")
      } else {
        Design { ..was, title: "Nook" }
      }

      _ = ann.send(Server.authoring.revise(id, Edit.of(was, now)))
      model.change_count += 1
    }
    :change_rules => {
      change_rules(admin, scoring(10, 20, 55))
      model.change_count += 1
    }
    :withdraw_and_send | :send_back_and_send => {
      if event is :withdraw_and_send {
        ann.send(Server.authoring.withdraw(id))
      } else {
        sender = if model.warns(name) { admin } else { editor }
        sender.send(sending_back(sender, id, "Too plain"))
      }

      revision = ann.send(Server.puzzles.one(id)).version.revision
      ann.send(Server.authoring.send(id, Seen.of(revision)))
    }
    :restart => {
      kill()
      start([])
    }
  }
}

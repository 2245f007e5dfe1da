// Scenes about who is shown an author's email address.
import test_tabs { css }
import server/scenarios { becomes_true }
import ./desk
import ./helpers { acceptance, joined, sent, signed_in }
import ./main { play }
import ./people

with scenarios

test "an editor can tell two Anns apart by their addresses, which no proof shows" with test_tabs {
  play(() => {
    (ann, other) = (joined("ann", shown_as: "Ann"), joined("other", shown_as: "Ann"))
    editor = signed_in("admin")
    first = sent(ann, "Corner")
    desk = editor.open_tab("/desk")
    second = sent(other, "Another")
    expect becomes_true(15s, () => {
      desk.texts(css("tbody td:nth-child(2)")) == ["Ann ann@example.com", "Ann other@example.com"]
    })

    for (id, address) in [(first, "ann@example.com"), (second, "other@example.com")] {
      tab = editor.open_tab("/puzzles/{id}")
      expect tab.has_text(css("hgroup p"), "by Ann {address}")
      tab.click("Print proof")
      expect tab.is_visible("By Ann") and not tab.screen().contains("@")
      tab.close()
    }

    editor.send(acceptance(editor, second))
    desk.visit("/desk?tray=accepted")
    expect desk.texts(css(".address")) == ["other@example.com"]
  })
}

test "nothing that an author is sent holds anyone else's address" with test_tabs {
  play(() => {
    (ann, editor) = (joined("ann", shown_as: "Ann"), signed_in("admin"))
    (id, _) = (sent(ann, "Corner"), sent(joined("other", shown_as: "Ann"), "Another"))
    (authors, editors) = (ann.open_tab("/puzzles/{id}"), editor.open_tab("/puzzles/{id}"))
    editors.type("Note to its author", "Too plain")
    editors.click("Send back")
    expect becomes_true(15s, () => authors.is_visible("Sent back by Admin"))
    for link in ["Print proof", "My puzzles", "House rules"] { authors.click(link) }

    received = authors.received_text()
    expect received.contains("Too plain")
    expect not received.contains("admin@") and not received.contains("other@")
    everyone = editor.send(Server.people.list()).map(person => person.id)
    expect ann.send(Server.desk.addresses(everyone)) fails e and e.kind is :forbidden
  })
}

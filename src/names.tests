// Scenes in which people change their names.
import json
import tasks
import test_tabs { BrowserTab, css, open_tab }
import server/scenarios { TestClient, anonymous, becomes_true, checkpoint, kill, start, wait }
import ../share/samples { plus, stair }
import ./account { UserName }
import ./helpers {
  accept_invitation, flo_joined, grade_on, invited, joined, mailed_code, rename, sending_back, sent,
  sign_in_by_form, signed_in,
}
import ./main { play }
import ./people
import ./puzzles

with scenarios

const saved_message = "Your name has been saved."
const refusal = "Enter a name of up to 100 characters."

fn save_name(tab: BrowserTab, name: Str) {
  tab.type("Name", name)
  tab.click("Save name")
}

fn name_at_top(tab: BrowserTab) -> Text { tab.texts(css(".account .wide-only")).join("") }

test "a new name shows at once, and its owner signs in as before" with test_tabs {
  play(() => {
    (ann, flo) = (joined("ann", shown_as: "Ann"), flo_joined())
    (tab, office) = (ann.open_tab("/"), flo.open_tab("/people"))
    tab.click("Your account")
    expect tab.value("Name") == "Ann" and not tab.is_visible(saved_message)
    save_name(tab, "山猫")
    expect tab.is_visible(saved_message) and tab.value("Name") == "山猫"
    expect name_at_top(tab) == "山猫"
    expect becomes_true(15s, () => office.screen().contains("山猫 ann@example.com"))
    expect not ann.send(Server.account.is_editor()) and name_at_top(office) == "Flo"

    tab.type("Name", "Not saved")
    expect not tab.is_visible(saved_message)
    tab.click("Sign out")
    sign_in_by_form(tab, "ann", "a-password")
    expect name_at_top(tab) == "山猫"
  })
}

test "a name has up to 100 characters and isn't blank, and a visitor can't save one"
    with test_tabs {
  play(() => {
    ann = joined("ann", shown_as: "Ann")
    tab = ann.open_tab("/account")
    for name in [Text(""), "   ", "\u{3000}", "猫".repeat(101)] {
      save_name(tab, "Ann")
      expect tab.is_visible(saved_message) and not tab.is_visible(refusal)
      save_name(tab, name)
      expect tab.is_visible(refusal) and not tab.is_visible(saved_message)
      reply = ann.post("/_calls/account/change_name", json.fill(`{"name": ?}`, name))
      expect reply.status() == 400 and reply.contains(refusal)
      expect ann.send(Server.account.my_name()) == "Ann" and name_at_top(tab) == "Ann"
    }

    save_name(tab, "猫".repeat(100))
    expect tab.is_visible(saved_message)
    expect rename(anonymous(), "Nobody") fails e and e.kind is :signed_out
    expect ann.send(Server.account.my_name()) == "猫".repeat(100)
  })
}

test "when two devices save a name, the later one stands" with test_tabs {
  (later, delay) = (each("Yuki", "Ann"), each(0s, 15s))
  play(() => {
    _ = joined("ann", shown_as: "Ann")
    (laptop, phone) = (open_tab("/account"), open_tab("/account", browser: "phone"))
    for tab in [laptop, phone] { sign_in_by_form(tab, "ann", "a-password") }
    phone.type("Name", later)
    save_name(laptop, "Zelda")
    wait(delay)
    phone.click("Save name")
    expect phone.is_visible(saved_message) and name_at_top(phone) == later
    expect becomes_true(15s, () => name_at_top(laptop) == later and laptop.value("Name") == later)
  })
}

test "a save that's sent again doesn't undo a later one" {
  play(() => {
    ann = joined("ann")
    same_call = ann.with_header("idempotency-key", "k1")
    rename(same_call, "Zelda")
    rename(ann, "Yuki")
    rename(same_call, "Zelda")
    expect ann.send(Server.account.my_name()) == "Yuki"
  })
}

test "people who save names at the same moment each get one of their own" {
  play(() => {
    (ann, bo) = (joined("ann"), joined("bo"))
    saves: List<(TestClient, UserName)> = [(ann, "Zelda"), (bo, "Link"), (ann, "Yuki")]
    simulate(only: [], () => {
      replies = tasks.map(saves, save => save.0.post_call(Server.account.change_name(save.1)))
      expect replies.all(reply => reply.status() == 200)
      expect ann.send(Server.account.my_name()) is "Zelda" | "Yuki"
      expect bo.send(Server.account.my_name()) == "Link"
    })
  })
}

fn authors_on(tray: BrowserTab) -> List<Text> { tray.texts(css("tbody td:nth-child(2)")) }

test "a waiting puzzle keeps its place, and is shown, sorted and found by the new name"
    with test_tabs {
  play(() => {
    (ann, bo, flo) = (joined("ann", shown_as: "Ann"), joined("bo", shown_as: "Bo"), flo_joined())
    id = sent(ann, "Stair", stair)
    wait(1m)
    _ = sent(bo, "Plus", plus)
    (tray, before) = (flo.open_tab("/desk"), ann.send(Server.puzzles.mine(1)))
    rename(ann, "Zelda")
    expect becomes_true(15s, () => {
      authors_on(tray) == ["Zelda ann@example.com", "Bo bo@example.com"]
    })

    expect tray.texts(css(".entry")) == ["Stair", "Plus"]
    expect ann.send(Server.puzzles.mine(1)) == before
    tray.visit("/desk?sort=author")
    expect tray.texts(css(".entry")) == ["Plus", "Stair"]
    tray.visit("/desk?search=Zelda")
    expect tray.texts(css(".entry")) == ["Stair"]
    tray.visit("/desk?search=Ann")
    expect tray.count(css(".entry")) == 0
    expect flo.open_tab("/puzzles/{id}/proof").is_visible("By Zelda")
  })
}

test "an editor who has opened a puzzle isn't warned of its author's new name" with test_tabs {
  play(() => {
    (ann, flo) = (joined("ann", shown_as: "Ann"), flo_joined())
    tab = flo.open_tab("/puzzles/{sent(ann, "Stair", stair)}")
    rename(ann, "Zelda")
    expect becomes_true(15s, () => tab.has_text(css("hgroup p"), "by Zelda ann@example.com"))
    expect tab.count(css(".alert")) == 0
    tab.click("Accept")
    expect tab.is_visible("Accepted by Flo") and grade_on(tab) == :solved(11, 1)
  })
}

test "a decision has its editor's new name, and a puzzle that was sent back stays in that tray"
    with test_tabs {
  play(() => {
    (ann, flo) = (joined("ann", shown_as: "Ann"), flo_joined())
    id = sent(ann, "Stair", stair)
    flo.send(sending_back(flo, id, "Too plain"))
    tab = ann.open_tab("/puzzles/{id}")
    expect tab.is_visible("Sent back by Flo")
    rename(flo, "The Desk")
    expect becomes_true(15s, () => tab.is_visible("Sent back by The Desk"))
    expect tab.texts(css("blockquote")) == ["Too plain"]

    rename(ann, "Zelda")
    tray = flo.open_tab("/desk?tray=returned")
    expect tray.texts(css(".entry")) == ["Stair"] and authors_on(tray) == ["Zelda ann@example.com"]
  })
}

test "taking someone else's name takes nothing else of theirs" with test_tabs {
  play(() => {
    (ann, bo, flo) = (joined("ann", shown_as: "Ann"), joined("bo", shown_as: "Bo"), flo_joined())
    anns = sent(ann, "Stair", stair)
    wait(1m)
    bos = sent(bo, "Plus", plus)
    rename(ann, "Bo")
    for (author, own, others) in [(copy ann, copy anns, copy bos), (copy bo, copy bos, copy anns)] {
      expect author.send(Server.puzzles.mine(1)).puzzles.map(it => it.id) == [own]
      expect author.send(Server.puzzles.one(others)) fails e and e.kind is :not_found
    }

    expect authors_on(flo.open_tab("/desk")) == ["Bo ann@example.com", "Bo bo@example.com"]
    rename(ann, "Zelda")
    expect authors_on(flo.open_tab("/desk")) == ["Zelda ann@example.com", "Bo bo@example.com"]
  })
}

test "the first admin keeps a new name, and their role, through a restart" {
  play(() => {
    rename(signed_in("admin"), "Kenji")
    kill()
    start([])
    everyone = signed_in("admin").send(Server.people.list())
    expect everyone.map(it => (it.name, it.role)) == [("Kenji", :admin)]
  })
}

test "nobody can rename someone who has joined by inviting them again, or deleting them" {
  was_invited = each(false, true)
  play(() => {
    ann = if was_invited { invited("ann").0 } else { joined("ann") }
    rename(ann, "Ann")
    for editor in [flo_joined(), signed_in("admin")] {
      for address in ["ann@example.com", "Ann@Example.com"] {
        expect editor.send(Server.people.invite("Other", address, :contributor)) fails e
          and e.code == "taken"
      }

      listed = editor.send(Server.people.list()).filter(it => it.email == "ann@example.com")
      expect editor.post_call(Server.people.withdraw(listed[0].id)).status() == 409
      expect ann.send(Server.account.my_name()) == "Ann"
    }
  })
}

test "until they've joined, an editor can invite someone under another name, or delete them" {
  play(() => {
    flo = flo_joined()
    flo.send(Server.people.invite("Anne", "ann@example.com", :contributor))
    flo.send(Server.people.invite("Bo", "bo@example.com", :contributor))
    wait(1m)
    since = checkpoint()
    flo.send(Server.people.invite("Ann", "ann@example.com", :contributor))
    accept_invitation(mailed_code("ann", since))
    for person in flo.send(Server.people.list()) {
      if person.is_invited { flo.send(Server.people.withdraw(person.id)) }
    }

    expect flo.send(Server.people.list()).map(it => it.name).sorted() == ["Admin", "Ann", "Flo"]
  })
}

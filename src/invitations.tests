// Scenes about what becomes of an invitation when its sender is disabled or demoted.
import server/scenarios { TestClient, anonymous, checkpoint, kill, start }
import ./account { mailed_code, signed_in }
import ./main { play }
import ./people { invited }
import ./reset
import ./roles { Role }

with scenarios

const dead_link = "This link has been used or has expired."

// Returns the code in the link that they're mailed.
fn invite(sender: TestClient, name: Str, role: Role = :contributor) -> Text {
  since = checkpoint()
  sender.send(Server.people.invite(name, "{name}@example.com", role))
  mailed_code(name, since)
}

fn accept(code: Str) {
  anonymous().send(Server.reset.set_password(code, "a-password"))
}

fn listed_for(admin: TestClient) -> List<Text> {
  admin.send(Server.people.list()).map(person => Text(person.email.cut('@').0)).sorted()
}

test "disabling or demoting an admin ends their invitations for good" {
  is_demoted = each(false, true)
  play(() => {
    (admin, (boss, boss_id)) = (signed_in("admin"), invited("boss", :admin))
    codes = [invite(boss, "spare", :admin), invite(boss, "new")]
    kill()
    start([])
    for is_out in [true, false] {
      if is_demoted {
        admin.send(Server.people.set_role(boss_id, if is_out { :editor } else { :admin }))
      } else {
        admin.send(Server.people.set_disabled(boss_id, is_out))
      }

      for code in codes {
        expect accept(code) fails e and e.message.contains(dead_link)
      }

      expect listed_for(admin) == ["admin", "boss"]
    }

    accept(invite(admin, "new"))
    expect signed_in("new").send(Server.account.my_name()) == "new"
  })
}

test "an invitation is its last sender's, and isn't ended by a promotion or once it's accepted" {
  play(() => {
    (admin, (flo, flo_id)) = (signed_in("admin"), invited("flo", :editor))
    (for_a, _, for_c) = (invite(flo, "a"), invite(flo, "b"), invite(flo, "c"))
    accept(for_a)
    for_b = invite(admin, "b")
    admin.send(Server.people.set_role(flo_id, :admin))
    expect listed_for(admin) == ["a", "admin", "b", "c", "flo"]

    admin.send(Server.people.set_disabled(flo_id, true))
    expect listed_for(admin) == ["a", "admin", "b", "flo"]
    expect signed_in("a").send(Server.account.my_name()) == "a"
    accept(for_b)
    expect accept(for_c) fails e and e.message.contains(dead_link)
  })
}

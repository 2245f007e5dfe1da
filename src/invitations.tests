// Scenes about what becomes of an invitation when its sender is disabled or demoted.
import random
import tasks
import server/scenarios { TestClient, anonymous, kill, start }
import ./account
import ./helpers { accept_invitation, id_of, invite, invited, signed_in }
import ./main { play }
import ./people
import ./reset
import ./roles { Role }

with scenarios

const dead_link = "This link has been used or has expired."

fn listed_for(admin: TestClient) -> List<Text> {
  admin.send(Server.people.list()).map(person => Text(person.email.cut('@').0)).sorted()
}

test "disabling or demoting an admin ends their invitations for good" {
  is_demoted = each(false, true)
  play(() => {
    (admin, (boss, boss_id)) = (signed_in("admin"), invited("boss", :admin))
    codes = [invite(boss, "spare", :admin), invite(boss, "new")]
    kill()
    start([])
    for is_out in [true, false] {
      if is_demoted {
        admin.send(Server.people.set_role(boss_id, if is_out { :editor } else { :admin }))
      } else {
        admin.send(Server.people.set_disabled(boss_id, is_out))
      }

      for code in codes {
        expect accept_invitation(code) fails e and e.message.contains(dead_link)
      }

      expect listed_for(admin) == ["admin", "boss"]
    }

    accept_invitation(invite(admin, "new"))
    expect signed_in("new").send(Server.account.my_name()) == "new"
  })
}

test "an invitation is its last sender's, and isn't ended by a promotion or once it's accepted" {
  play(() => {
    (admin, (flo, flo_id)) = (signed_in("admin"), invited("flo", :editor))
    (for_a, _, for_c) = (invite(flo, "a"), invite(flo, "b"), invite(flo, "c"))
    accept_invitation(for_a)
    for_b = invite(admin, "b")
    admin.send(Server.people.set_role(flo_id, :admin))
    expect listed_for(admin) == ["a", "admin", "b", "c", "flo"]

    admin.send(Server.people.set_disabled(flo_id, true))
    expect listed_for(admin) == ["a", "admin", "b", "flo"]
    expect signed_in("a").send(Server.account.my_name()) == "a"
    accept_invitation(for_b)
    expect accept_invitation(for_c) fails e and e.message.contains(dead_link)
  })
}

// ## A plain model of NOTES.md

data Sender { name: Text, id: Text, role: Role, is_disabled: Bool = false }

// `sender` is the name of whoever invited them last, and `code` is in the link that they were sent.
data Guest { sender: Text, code: Text, has_joined: Bool = false }

data Model { senders: List<Sender>, guests: Map<Text, Guest> = Map() }

fn Model.end_invitations(edit self, sender: Str) {
  @guests.retain((_, guest) => guest.has_joined or guest.sender != sender)
}

fn Model.take_any_step(edit self, admin: TestClient, edit generator: random.Rng) {
  at = generator.below(@senders.size)
  sender = copy @senders[at]
  (name, role) = ("guest{generator.below(5)}", Role.all[generator.below(Role.all.size)])
  match generator.below(12) {
    0..=4 => {
      if sender.is_disabled or sender.role is :contributor { return }
      given = if sender.role is :admin { role } else { Role.contributor }
      code = invite(signed_in(sender.name), name, given) catch _ {
        expect @guests.has(name)  // They've joined, or they outrank this sender.
        return
      }

      @guests[name] = Guest { sender: sender.name, code }
    }
    5 | 6 => {
      admin.send(Server.people.set_role(sender.id, role))
      if Int(role) < Int(sender.role) { @end_invitations(sender.name) }
      @senders[at].role = role
    }
    7 | 8 => {
      is_disabled = generator.below(3) == 0
      admin.send(Server.people.set_disabled(sender.id, is_disabled))
      if is_disabled { @end_invitations(sender.name) }
      @senders[at].is_disabled = is_disabled
    }
    9 => if edit @guests.get(name) is some(guest) and not guest.has_joined {
      accept_invitation(guest.code)
      guest.has_joined = true
    }
    10 => if @guests.has(name) { admin.send(Server.people.set_role(id_of(admin, name), role)) }
    else => if @guests.get(name)?.has_joined == false {
      admin.send(Server.people.withdraw(id_of(admin, name)))
      _ = @guests.swap_remove(name)
    }
  }
}

test "a link works just if it's the newest, and its sender hasn't since lost any standing" (
  seed: u32,
) {
  set_time_limit(5m)
  play(() => {
    admin = signed_in("admin")
    var model = Model {
      senders: [
        Sender { name: "boss", id: invited("boss", :admin).1, role: :admin },
        Sender { name: "flo", id: invited("flo", :editor).1, role: :editor },
      ],
    }

    var generator = random.new(seed), codes = Set<Text>()
    for _ in 0..30 {
      model.take_any_step(admin, edit generator)
      for _, guest in model.guests { codes.add(guest.code) }
      expect listed_for(admin) == (["admin", "boss", "flo"] + model.guests.keys()).sorted()
    }

    for code in codes {
      reply = anonymous().post_call(Server.reset.set_password(code, "another-password"))
      expect (reply.status() == 200)
        == model.guests.any((_, guest) => guest.code == code and not guest.has_joined)
    }
  })
}

test "no invitation is left over when its sender is put out as it's being sent or accepted" {
  set_time_limit(5m)
  is_demoted = each(false, true)
  play(() => {
    (admin, (boss, boss_id)) = (signed_in("admin"), invited("boss", :admin))
    code = invite(boss, "spare", :admin)
    simulate(only: [], () => {
      replies = tasks.map([0, 1, 2], racer => match racer {
        0 => anonymous().post_call(Server.reset.set_password(code, "a-password"))
        1 => boss.post_call(Server.people.invite("late", "late@example.com", :admin))
        _ if is_demoted => admin.post_call(Server.people.set_role(boss_id, :editor))
        else => admin.post_call(Server.people.set_disabled(boss_id, true))
      })

      expect replies.all(reply => reply.status() < 500) and replies[2].status() == 200
      expect not admin.send(Server.people.list()).any(person => person.is_invited)
      expect listed_for(admin).has("spare") == (replies[0].status() == 200)
    })
  })
}

import server/scenarios { TestClient, kill, start }
import ../share/house_rules { scoring, usual_rules }
import ./account { joined, signed_in }
import ./main { play }

with scenarios

pub fn change_rules(editor: TestClient, new_rules: HouseRules) {
  _ = editor.send(Server.house.set_rules(Edit.of(editor.send(Server.house.rules()), new_rules)))
}

test "only an editor sets the rules, which outlast a restart and a screen that's out of date" {
  play(() => {
    (ann, editor) = (joined("ann"), signed_in("admin"))
    expect change_rules(ann, scoring(9, 9, 9)) fails e and e.kind is :forbidden
    change_rules(editor, scoring(4, none, 6))
    kill()
    start([])
    late_change = Server.house.set_rules(Edit.of(usual_rules, scoring(9, 9, 9)))
    expect editor.send(late_change) fails e and e.code == "changed_elsewhere"
    expect ann.send(Server.house.rules()) == scoring(4, none, 6)
  })
}

import server/scenarios { anonymous }
import ./account { joined }
import ./main { play }

with scenarios

test "a new contributor has no puzzles, and a visitor is asked to sign in" {
  play(() => {
    expect joined("ann").send(Server.puzzles.mine()).is_empty()
    expect anonymous().send(Server.puzzles.mine()) fails e and e.kind is :signed_out
  })
}

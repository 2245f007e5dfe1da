import test_tabs { css }
import server/scenarios { anonymous, wait }
import ./account { joined, signed_in }
import ./authoring { diagonal, drafted, sent }
import ./desk { acceptance }
import ./main { play }

with scenarios

test "a new contributor has no puzzles, and a visitor is asked to sign in" with test_tabs {
  play(() => {
    ann = joined("ann")
    expect ann.send(Server.puzzles.mine()).is_empty()
    expect ann.open_tab("/").is_visible("You haven't drawn a puzzle yet")
    expect anonymous().send(Server.puzzles.mine()) fails e and e.kind is :signed_out
  })
}

test "the first screen has just the user's puzzles, with their pictures and grades" with test_tabs {
  play(() => {
    (ann, editor) = (joined("ann"), signed_in("admin"))
    editor.send(acceptance(editor, sent(ann, "Step", "## .#")))
    wait(1m)
    _ = (drafted(ann, "Slope", diagonal), sent(joined("bo"), "Not hers"))
    tab = ann.open_tab("/")
    expect tab.texts(css(".gallery h2")) == ["Slope", "Step"]
    expect tab.texts(css(".gallery .badge")) == ["Draft", "Accepted"]
    expect tab.texts(css(".gallery p")) == ["Stuck, 4 squares open", "★☆☆☆☆ Gentle · 7 pts"]
    expect tab.count(css(".gallery rect")) == 5 and tab.count(css("rect[x='1'][y='0']")) == 1
  })
}

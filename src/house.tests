import test_tabs { css }
import server/scenarios { becomes_true, kill, start }
import ../share/house_rules { scoring, usual_rules }
import ./helpers { change_rules, drafted, joined, signed_in }
import ./main { play }

with scenarios

test "only an editor sets the rules, which outlast a restart and a screen that's out of date" {
  play(() => {
    (ann, editor) = (joined("ann"), signed_in("admin"))
    expect change_rules(ann, scoring(9, 9, 9)) fails e and e.kind is :forbidden
    change_rules(editor, scoring(4, none, 6))
    kill()
    start([])
    late_change = Server.house.set_rules(Edit.of(usual_rules, scoring(9, 9, 9)))
    expect editor.send(late_change) fails e and e.code == "changed_elsewhere"
    expect ann.send(Server.house.rules()) == scoring(4, none, 6)
  })
}

test "a contributor reads the rules that an editor saves, and is graded by them" with test_tabs {
  play(() => {
    ann = joined("ann")
    (editors, contributors) = (signed_in("admin").open_tab("/rules"), ann.open_tab("/rules"))
    editors.click("Finished line allowed")
    editors.type("Small gap points", "5")
    editors.type("Overlap points", "0")
    editors.type("Points for each further star", "25")
    editors.click("Save the rules")
    expect editors.is_visible("Choose from 1 to 99 points.")
    editors.type("Overlap points", "7")
    editors.click("Save the rules")

    expected: List<Text> = ["Not allowed", "5 points a step", "7 points a step"]
    expect becomes_true(15s, () => contributors.texts(css(".setting")) == expected)
    expect contributors.texts(css(".scale li")) == [
      "★☆☆☆☆ Gentle 0 to 24 points",
      "★★☆☆☆ Easy 25 to 49 points",
      "★★★☆☆ Moderate 50 to 74 points",
      "★★★★☆ Hard 75 to 99 points",
      "★★★★★ Fiendish 100 points or more",
    ]
    expect not contributors.is_visible("Save the rules")
    contributors.visit("/puzzles/{drafted(ann, "Corner")}")
    expect contributors.is_visible("No allowed deduction settles 1 square, in row 1 and column 2.")
    expect contributors.is_visible("The house rules don't allow “Finished line”.")
  })
}

// Scenes in which someone follows a solution.
import test_tabs { css }
import server/scenarios { becomes_true, wait }
import ../share/house_rules { scoring }
import ../share/samples { hook }
import ./helpers { change_rules, drafted, flo_joined, grade_on, grid_on, joined, marked_on }
import ./main { play }

with scenarios

test "each step shows its grid, its line and the score so far" with test_tabs {
  play(() => {
    ann = joined("ann")
    tab = ann.open_tab("/puzzles/{drafted(ann, "Hook", hook)}")
    expect tab.is_visible("Solved in 4 steps")
    tab.type("Step to show", "0")
    expect grid_on(tab) == ".... ...."
    for (grid, heading, points, clue) in [
      ("##.# ....", "Row 1: Overlap", "Adds 3 points, for 3 so far", "2 1"),
      ("##x# ....", "Row 1: Finished line", "Adds 1 point, for 4 so far", "2 1"),
      ("##x# x...", "Column 1: Finished line", "Adds 1 point, for 5 so far", "1"),
      ("##x# x###", "Row 2: Overlap", "Adds 3 points, for 8 so far", "3"),
    ] {
      tab.click("Next step")
      expect grid_on(tab) == grid and tab.is_visible(heading) and tab.is_visible(points)
      expect tab.texts(css("li.active, .clue")) == [clue, clue]
    }

    expect marked_on(tab, "in-line") == ".... ****" and marked_on(tab, "fresh") == ".... .***"
    tab.click("Previous step")
    expect marked_on(tab, "in-line") == "*... *..." and marked_on(tab, "fresh") == ".... *..."
  })
}

test "an overlap is explained by its two extremes" with test_tabs {
  play(() => {
    ann = joined("ann")
    tab = ann.open_tab("/puzzles/{drafted(ann, "Ledge", "##. ..#")}")
    tab.type("Step to show", "1")
    strips = List.filled_by(4, index => tab.name_of(css("dd:nth-child({4 + 2 * index}) .strip")))
    expect strips
      == ["open open open", "filled filled open", "open filled filled", "open filled open"]
  })
}

test "Play starts from the empty grid, can be paused, and stops at the end" with test_tabs {
  play(() => {
    ann = joined("ann")
    tab = ann.open_tab("/puzzles/{drafted(ann, "Corner")}")
    tab.click("Play")
    wait(1300ms)
    tab.click("Pause")
    _ = drafted(ann, "Another")  // The refresh that this brings mustn't lose their place.
    wait(20s)
    expect tab.is_visible("Step 2 of 3")
    tab.click("Play")
    wait(5s)
    expect tab.is_visible("Solved in 3 steps") and tab.is_visible("Play")
  })
}

test "a walkthrough has a small gap, and its puzzle is regraded once that isn't allowed"
    with test_tabs {
  play(() => {
    (ann, flo) = (joined("ann"), flo_joined())
    tab = ann.open_tab("/puzzles/{drafted(ann, "Pier", "##.# ##..")}")
    expect grade_on(tab) == :solved(9, 1) and tab.is_visible("Solved in 4 steps")
    headings = ["Column 3: Finished line", "Row 2: Small gap", "Row 1: Overlap", "Row 2: Overlap"]
    for at, heading in headings {
      tab.type("Step to show", "{at + 1}")
      expect tab.texts(css(".step h2")) == [heading]
    }

    change_rules(flo, scoring(1, none, 3))
    expect becomes_true(15s, () => grade_on(tab) == :solved(8, 1))
    expect tab.texts(css(".breakdown li"))[1] == "Small gap not allowed 0"
  })
}

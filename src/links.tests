// Scenes in which people find their way between screens.
import test_tabs { css }
import server/scenarios
import ./helpers { joined, sent, signed_in, started }
import ./main { play }

with scenarios

test "the bar leads back to a contributor's puzzles" with test_tabs {
  play(() => {
    tab = joined("ann").open_tab("/rules")
    tab.click(css("nav a", text: "My puzzles"))
    expect tab.address() == "/" and tab.texts(css("nav [aria-current]")) == ["My puzzles"]
  })
}

test "every link on every screen leads to a screen" with test_tabs {
  set_time_limit(2m)
  is_editor = each(false, true)
  play(() => {
    user = if is_editor { signed_in("admin") } else { joined("ann") }
    puzzle = "/puzzles/{sent(user, "Corner")}"
    var screens: List<Text> = ["/", "/new", "/rules", "/account"]
    screens += [puzzle, "{puzzle}/edit", "{puzzle}/proof"]
    if is_editor {
      id = started(user, 12)
      screens += ["/desk", "/people", "/issues", "/issues/{id}"]
      screens += ["/issues/{id}/puzzles", "/issues/{id}/answers"]
      screens += ["/desk?tray=accepted&unused=true&issue={id}"]
    }

    tab = user.open_tab("/")
    to_a_screen = screens.map(screen => "[href='{screen}']").join(", ")
    for screen in screens {
      tab.visit(screen)
      expect not tab.is_visible("Go to your puzzles")
      expect tab.count(css("a")) > 0 and tab.texts(css("a:not({to_a_screen})")) == []
    }

    tab.visit("/nowhere")
    expect tab.is_visible("Go to your puzzles")
  })
}

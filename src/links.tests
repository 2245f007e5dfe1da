// Scenes in which people find their way between screens.
import test_tabs { css }
import server/scenarios
import ./account { joined }
import ./main { play }

with scenarios

test "the bar leads back to a contributor's puzzles" with test_tabs {
  play(() => {
    tab = joined("ann").open_tab("/rules")
    tab.click(css("nav a", text: "My puzzles"))
    expect tab.address() == "/" and tab.texts(css("nav [aria-current]")) == ["My puzzles"]
  })
}

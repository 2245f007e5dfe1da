// The first screen, which has the user's own puzzles.
import ../../src/puzzles
import ./layout { Layout }

view MyPuzzlesScreen() at "/" in Layout {
  live titles = await Server.puzzles.mine()

  <header>
    <h1>"My puzzles"</h1>
    <button on.click={Server.sign_out("/")}>"Sign out"</button>
  </header>
  if @titles.is_empty() { <p class="empty">"You haven't drawn a puzzle yet."</p> }
}

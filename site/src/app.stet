// The page. Each screen is a view with an address. To add one, write it in a file of its own and
// import that file here.
import calls { CallError }
import site
import ./layout { Doorway, Layout }
import ./account_screen
import ./desk_screen
import ./drawing_screens
import ./issue_screen
import ./issues_screen
import ./my_puzzles_screen
import ./pages_screens
import ./people_screen
import ./proof_screen
import ./puzzle_screen
import ./reset_screens
import ./rules_screen
import ./sign_in { SignInForm }
import ./unsaved_drawings { StrandedDrawings }

const config = site.Config {}

// This takes a screen's place if there's no such address, or if a query that the screen awaits is
// refused.
view ErrorPage(error: CallError) at else in Layout {
  <Doorway>
    // If a session has just ended, the layout is already offering a sign-in.
    if error.kind is :signed_out and not Server.session_ended {
      <p class="muted tagline">
        "The magazine's nonogram desk. Draw a picture, see how hard it is, and send it in."
      </p>
      <SignInForm/>
    } else {
      <div class="card stack">
        <h1>{error.message}</h1>
        <a href="/">"Go to your puzzles"</a>
      </div>
      <StrandedDrawings/>
    }
  </Doorway>
}

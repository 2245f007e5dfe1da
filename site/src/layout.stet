// What the screens share.
import avatar { Avatar }
import drafts
import icons { Icon }
import router
import widgets/dialog
import widgets/toasts
import widgets/tooltips
import ../../src/account
import ../../src/trays
import ./sign_in { SignInAgain }

// Goes around every screen.
pub view Layout(children: view()) {
  <title>"Masume"</title>
  if Server.session_ended { <SignInAgain/> }

  // An invisible screen keeps its typing and its scroll position.
  <div class.signed-out={Server.session_ended}>
    children()
    <drafts.UnsavedDrafts/>
  </div>
  <dialog.ConfirmDialog/>
  <toasts.ToastList/>
  <tooltips.Tooltips/>

  // The last title wins, and the screen's may be private.
  if Server.session_ended { <title>"Sign in again"</title> }
}

// Goes around the screens that a visitor may see.
pub view Lobby(children: view()) in Layout { <Doorway>children()</Doorway> }

pub view Doorway(children: view()) {
  <main class="flow narrow doorway">
    <a class="brand" href="/"><Logo/>"Masume"</a>
    children()
  </main>
}

// Goes around the screens that need an account.
pub view Shell(children: view()) in Layout {
  live name = await Server.account.my_name()
  live is_editor = await Server.account.is_editor()

  task live { await Server.follow_changes() }

  <div class="shell">
    <header>
      <a class="brand" href="/"><Logo/>"Masume"</a>
      <nav>
        if @is_editor {
          <DeskLink/>
          <NavLink to="/issues"><Icon name={icons.newspaper}/>"Issues"</NavLink>
        }
        <NavLink to="/"><Icon name={icons.grid_3x3}/>"My puzzles"</NavLink>
        <NavLink to="/rules"><Icon name={icons.scale}/>"House rules"</NavLink>
        if @is_editor {
          <NavLink to="/people"><Icon name={icons.users}/>"People"</NavLink>
        }
      </nav>
      <div class="row">
        <a class="row account" href="/account" aria-label="Your account">
          <Avatar name={@name}/>
          <span class="wide-only">{@name}</span>
        </a>
        <button class="ghost small" on.click={Server.sign_out("/")}>"Sign out"</button>
      </div>
    </header>
    <main class="flow">children()</main>
  </div>
}

view NavLink(to: Href, children: view()) {
  live is_current = "{to}" == "/{router.segments().first() else ""}"

  <a href={to} aria-current={if @is_current { "page" }}>
    children()
  </a>
}

view DeskLink() {
  live waiting = Server.trays.count(:waiting)

  <NavLink to="/desk">
    <Icon name={icons.inbox}/>
    if @waiting is some(count) and count > 0 { "Desk ({count})" } else { "Desk" }
  </NavLink>
}

view Logo() {
  <svg class="logo" viewBox="0 0 5 5" aria-hidden="true">
    <path d="M0 0h1v1h1v1H1v3H0zM5 0v5H4V2H3V1h1V0z"/>
    <rect x="2" y="2" width="1" height="1"/>
  </svg>
}

// An input and its label. If what's typed is refused, Stet puts the reason after the label, inside
// the div.
pub view Field(label: Str, ...input) {<div><label>{label} <input .../></label></div>}

// What the screens share.
import avatar { Avatar }
import icons { Icon }
import router
import widgets/dialog
import widgets/menus
import widgets/toasts
import ../../src/account
import ../../src/docket
import ./sign_in { SignInAgain }

// Goes around every screen.
pub view Layout(children: view()) {
  <title>"Standard Solutions Register"</title>
  if Server.session_ended { <SignInAgain/> }

  // An invisible screen keeps its typing and its scroll position.
  <div class.signed-out={Server.session_ended}>children()</div>

  // The last title wins, and the screen's may be private.
  if Server.session_ended { <title>"Sign in again"</title> }
}

// Goes around the screens that need an account.
pub view Shell(children: view()) in Layout {
  live me = await Server.account.me()
  live to_review = await Server.docket.count_to_review()
  live section = router.segments().first() else "bottles"

  task live { await Server.follow_changes() }

  <div class="shell">
    <header>
      <a class="brand" href="/"><Icon name={icons.flask_conical}/>"Standard Solutions"</a>
      <nav>
        <a href="/" aria-current={if @section == "bottles" { "page" }}>
          <Icon name={icons.book_open}/>"Register"
        </a>
        <a href="/corrections" aria-current={if @section == "corrections" { "page" }}>
          <Icon name={icons.pen_line}/>"Corrections"
          if @to_review > 0 {
            <span class="badge warning">
              "{@to_review}" <span class="sr-only">" to review"</span>
            </span>
          }
        </a>
        if @me.role is :admin {
          <a href="/people" aria-current={if @section == "people" { "page" }}>
            <Icon name={icons.users}/>"People"
          </a>
        }
      </nav>
      <div class="row"><AccountMenu me={@me}/></div>
    </header>
    <main class="flow ruled-page">children()</main>
  </div>
  <dialog.ConfirmDialog/>
  <toasts.ToastList/>
}

view AccountMenu(me: account.Profile) {
  <menus.Menu class="ghost" aria-label="Account of {me.name}">
    view label() {
      <Avatar name={me.name}/>
      <span class="wide-only">{me.name} <span class="muted">", {me.role.name}"</span></span>
    }
    <menus.MenuLink href="/account">"Your account"</menus.MenuLink>
    // This waits for unfinished saves itself, and holds even if the tab is closed meanwhile.
    <menus.MenuItem on.click={Server.sign_out("/")}>"Sign out"</menus.MenuItem>
  </menus.Menu>
}

// Goes around the screens that a visitor may see.
pub view Lobby(children: view()) in Layout { <main class="flow narrow lobby">children()</main> }

// An input and its label. If what's typed is refused, Stet puts the reason after the label, inside
// the div.
pub view Field(label: Str, ...input) {<div><label>{label} <input .../></label></div>}

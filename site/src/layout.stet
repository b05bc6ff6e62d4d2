// What the screens share.
import avatar { Avatar }
import drafts
import icons { Icon }
import router
import widgets/dialog
import widgets/menus
import widgets/toasts
import ../../src/account
import ./sign_in { SignInAgain }

// Goes around every screen.
pub view Layout(children: view()) {
  <title>"Science Fair Judging"</title>
  if Server.session_ended { <SignInAgain/> }

  // An invisible screen keeps its typing and its scroll position.
  <div class.signed-out={Server.session_ended}>children()</div>
  <dialog.ConfirmDialog/>
  <toasts.ToastList/>

  // The last title wins, and the screen's may be private.
  if Server.session_ended { <title>"Sign in again"</title> }
}

// Goes around the screens that need an account.
pub view Shell(children: view()) in Layout {
  live me = await Server.account.me()

  task live { await Server.follow_changes() }

  <div class="shell">
    <header>
      <a class="brand" href="/"><Icon name={icons.flask_conical}/>"Science Fair Judging"</a>
      if @me.is_coordinator { <CoordinatorLinks/> }
      <AccountMenu me={@me}/>
    </header>
    children()
    <drafts.UnsavedDrafts/>
  </div>
}

view CoordinatorLinks() {
  live section = router.segments().first() else ""

  <nav>
    <a href="/" aria-current={if @section == "" { "page" }}>
      <Icon name={icons.gauge}/>"Overview"
    </a>
    <a href="/projects" aria-current={if @section == "projects" { "page" }}>
      <Icon name={icons.microscope}/>"Projects"
    </a>
    <a href="/judges" aria-current={if @section == "judges" { "page" }}>
      <Icon name={icons.users}/>"Judges"
    </a>
    <a href="/timetable" aria-current={if @section == "timetable" { "page" }}>
      <Icon name={icons.calendar_clock}/>"Timetable"
    </a>
    <a href="/results" aria-current={if @section == "results" { "page" }}>
      <Icon name={icons.award}/>"Results"
    </a>
    <a href="/settings" aria-current={if @section == "settings" { "page" }}>
      <Icon name={icons.settings}/>"Settings"
    </a>
  </nav>
}

view AccountMenu(me: account.Me) {
  <div class="row end account-menu">
    <menus.Menu class="ghost" aria-label="Account menu">
      view label() {
        <Avatar name={me.name}/> <span class="wide-only">{me.name}</span>
      }
      <menus.MenuLink href="/account">"Your account"</menus.MenuLink>
      if me.is_coordinator { <menus.MenuLink href="/people">"People"</menus.MenuLink> }
      <menus.MenuItem on.click={Server.sign_out("/")}>"Sign out"</menus.MenuItem>
    </menus.Menu>
  </div>
}

// Goes around the screens for someone who can't sign in yet.
pub view Doorstep(children: view()) in Layout { <main class="flow narrow">children()</main> }

// An input and its label. If what's typed is refused, Stet puts the reason after the label, inside
// the div.
pub view Field(label: Str, ...input) {<div><label>{label} <input .../></label></div>}

// What goes around the screens.
import avatar { Avatar }
import icons { Icon }
import router
import widgets/dialog
import widgets/toasts
import ../../src/account
import ./sign_in { SignInAgain }

// Goes around every screen.
pub view Layout(children: view()) {
  <title>"Second Regard"</title>
  if Server.session_ended { <SignInAgain/> }

  // An invisible screen keeps its typing and its scroll position.
  <div class.signed-out={Server.session_ended}>children()</div>

  // The last title wins, and the screen's may be private.
  if Server.session_ended { <title>"Sign in again"</title> }
}

// Goes around the screens that a visitor can see.
pub view Doorway(children: view()) in Layout { <Entrance>children()</Entrance> }

pub view Entrance(children: view()) {
  <main class="doorway">
    <div class="pitch">
      <p class="wordmark"><Icon name={icons.scan_eye}/>"Second Regard"</p>
      <p>"The verification register that keeps one reviewer independent."</p>
    </div>
    <div class="stack">children()</div>
  </main>
}

// Goes around the screens that need an account.
pub view Shell(children: view()) in Layout {
  live name = await Server.account.my_name()
  live is_lead = await Server.account.is_lead()

  // Shows what the rest of the team does meanwhile.
  task live { await Server.follow_changes() }

  <div class="shell">
    <header class="dark">
      <a class="brand" href="/"><Icon name={icons.scan_eye}/>"Second Regard"</a>
      <nav>
        <a
          href="/"
          aria-current={
            if is_at("") or is_at("items") or is_at("new-item") or is_at("import") { "page" }
          }
        >
          <Icon name={icons.list_checks}/>"Register"
        </a>
        <a href="/desk" aria-current={if is_at("desk") { "page" }}>
          <Icon name={icons.inbox}/>"My desk"
        </a>
        <a href="/matrix" aria-current={if is_at("matrix") { "page" }}>
          <Icon name={icons.grid_3x3}/>"Matrix"
        </a>
        <a href="/history" aria-current={if is_at("history") { "page" }}>
          <Icon name={icons.history}/>"History"
        </a>
        if @is_lead {
          <a href="/people" aria-current={if is_at("people") { "page" }}>
            <Icon name={icons.users}/>"People"
          </a>
        }
      </nav>
      <div class="row">
        <a class="person" href="/account" aria-label="Your account">
          <Avatar name={@name}/><span class="wide-only">{@name}</span>
        </a>
        <button class="ghost small" on.click={Server.sign_out("/")}>"Sign out"</button>
      </div>
    </header>
    <main class="flow">children()</main>
  </div>
  <dialog.ConfirmDialog/>
  <toasts.ToastList/>
}

fn is_at(section: Str) -> Bool { (router.segments().first() else "") == section }

// An input and its label. If what's typed is refused, Stet puts the reason after the label, inside
// the div.
pub view Field(label: Str, ...input) {<div><label>{label} <input .../></label></div>}

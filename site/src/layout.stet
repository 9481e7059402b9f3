// What the screens share.
import icons { Icon }
import router
import widgets/dialog
import widgets/toasts
import ../../src/account { Me }
import ../../src/people
import ./sign_in { SignInAgain }

// Goes around every screen.
pub view Layout(children: view()) {
  <title>"Matching Bowls Throwdown"</title>
  if Server.session_ended { <SignInAgain/> }

  // An invisible screen keeps its typing and its scroll position.
  <div class.signed-out={Server.session_ended}>
    children()
    <dialog.ConfirmDialog/>
    <toasts.ToastList/>
  </div>

  // The last title wins, and the screen's may be private.
  if Server.session_ended { <title>"Sign in again"</title> }
}

// Goes around the screens that need an account, and has them follow other people's changes.
pub view Shell(children: view()) in Layout {
  live me = await Server.account.me()
  live section = router.segments().first() else ""

  task live { await Server.follow_changes() }

  <div class="shell">
    <header>
      <a class="brand" href="/"><Logo/>"Throwdown"</a>
      <nav>
        <a href="/" aria-current={if @section is "" | "contests" { "page" }}>
          <Icon name={icons.trophy}/>"Contests"
        </a>
        if @me.is_manager {
          <a href="/people" aria-current={if @section == "people" { "page" }}>
            <Icon name={icons.users}/>"People"
            <WaitingCount/>
          </a>
        }
        <a href="/account" aria-current={if @section == "account" { "page" }}>
          <Icon name={icons.circle_user}/>"Account"
        </a>
      </nav>
      <div class="row">
        <span class="muted wide-only clipped">{@me.name}</span>
        <button class="ghost" on.click={Server.sign_out("/")}>"Sign out"</button>
      </div>
    </header>
    <main class="flow">children()</main>
  </div>
}

view WaitingCount() {
  live everyone = Server.people.list()
  live waiting =
    @everyone?.count(person => person.role is :waiting and not person.is_disabled) else 0

  if @waiting > 0 { <span class="badge primary">"{@waiting} waiting"</span> }
}

// Goes around the screens that a visitor can use.
pub view Porch(children: view()) {
  <main class="porch">
    <div class="porch-sign">
      <div class="porch-bowls">
        for _ in 0..4 { <Logo/> }
      </div>
      <p class="porch-title">"Matching Bowls Throwdown"</p>
      <p class="muted">"One hour, ten bowls. Your four most alike are the ones that count."</p>
    </div>
    children()
  </main>
}

view Logo() {
  <svg class="logo" viewBox="0 0 32 20" aria-hidden="true">
    <path d="M1 1H31C31 9 27 14 21 16.5V19H11V16.5C5 14 1 9 1 1Z"/>
  </svg>
}

// An input and its label. If what's typed is refused, Stet puts the reason after the label, inside
// the div.
pub view Field(label: Str, ...input) {<div><label>{label} <input .../></label></div>}

// The frames that go around the screens.
import avatar { Avatar }
import icons { Icon }
import router
import widgets/dialog
import widgets/toasts
import ../../src/account
import ./sign_in { SignInAgain }

// Goes around every screen.
pub view Layout(children: view()) {
  <title>"The Seconds That Mattered"</title>
  if Server.session_ended { <SignInAgain/> }

  // An invisible screen keeps its typing and its scroll position.
  <div class.signed-out={Server.session_ended}>children()</div>
  <dialog.ConfirmDialog/>
  <toasts.ToastList/>

  // The last title wins, and the screen's may be private.
  if Server.session_ended { <title>"Sign in again"</title> }
}

// Goes around the screens that a visitor can reach.
pub view VisitorLayout(children: view()) in Layout { <Gate>children()</Gate> }

// The error page draws this itself, since it only gets the outermost layout.
pub view Gate(children: view()) {
  <div class="gate">
    <aside>
      <p class="brand"><Icon name={icons.timer}/>"The Seconds That Mattered"</p>
      <p>"Time your own part of the drill, and see which chain of steps decided the total."</p>
    </aside>
    <main class="flow narrow">children()</main>
  </div>
}

// Goes around the screens that need an account.
pub view Shell(children: view()) in Layout {
  live me = await Server.account.me()
  live section = router.segments().first() else ""

  task live { await Server.follow_changes() }

  <div class="shell">
    <header>
      <a class="brand" href="/"><Icon name={icons.timer}/>"The Seconds That Mattered"</a>
      <nav>
        <a href="/" aria-current={if @section == "" { "page" }}>
          <Icon name={icons.clipboard_check}/>"Home"
        </a>
        <a href="/drills" aria-current={if @section == "drills" { "page" }}>
          <Icon name={icons.chart_gantt}/>"Drills"
        </a>
        <a href="/trends" aria-current={if @section == "trends" { "page" }}>
          <Icon name={icons.chart_column}/>"Trends"
        </a>
        <a href="/plans" aria-current={if @section == "plans" { "page" }}>
          <Icon name={icons.workflow}/>"Plans"
        </a>
        if @me.is_officer {
          <a href="/people" aria-current={if @section == "people" { "page" }}>
            <Icon name={icons.users}/>"People"
          </a>
        }
      </nav>
      <div class="row">
        <a href="/account" aria-label="Your account"><Avatar name={@me.name}/></a>
        <button class="ghost icon" aria-label="Sign out" on.click={Server.sign_out("/")}>
          <Icon name={icons.log_out}/>
        </button>
      </div>
    </header>
    <main class="flow">children()</main>
  </div>
}

// An input and its label. If what's typed is refused, Stet puts the reason after the label, inside
// the div.
pub view Field(label: Str, ...input) {<div><label>{label} <input .../></label></div>}

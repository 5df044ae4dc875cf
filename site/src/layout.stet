// What the screens share.
import icons { Icon }
import router
import tab
import widgets/dialog
import widgets/toasts
import ../../src/account
import ./clock
import ./sign_in { SignInAgain }

// Goes around every screen.
pub view Layout(children: view()) {
  <title>"Open Trench"</title>
  if Server.session_ended { <SignInAgain/> }

  // An invisible screen keeps its typing and its scroll position.
  <div class.signed-out={Server.session_ended}>children()</div>

  // The last title wins, and the screen's may be private.
  if Server.session_ended { <title>"Sign in again"</title> }
}

pub view VisitorLayout(children: view()) in Layout {
  <main class="flow narrow">children()</main>
}

// Goes around the screens that need an account.
pub view Shell(children: view()) in Layout {
  live name = await Server.account.my_name()
  live is_staff = await Server.account.is_staff()
  live is_sample = await Server.account.is_sample()
  live section = Text(router.segments().first() else "jobs")

  task live { await Server.follow_changes() }
  task set_clock {
    run while tab.visible

    await clock.follow_server()
  }

  <div class="shell">
    <header>
      <a class="brand" href="/"><Icon name={icons.shovel}/>"Open Trench"</a>
      <nav>
        <a href="/" aria-current={if @section == "jobs" { "page" }}>
          <Icon name={icons.droplets}/>"Jobs"
        </a>
        if @is_staff {
          <a href="/office" aria-current={if @section == "office" { "page" }}>
            <Icon name={icons.clipboard_list}/>"Office"
          </a>
        }
        if @is_staff and not @is_sample {
          <a href="/people" aria-current={if @section == "people" { "page" }}>
            <Icon name={icons.users}/>"People"
          </a>
        }
        <a href="/account" aria-current={if @section == "account" { "page" }}>
          <Icon name={icons.circle_user}/>"Account"
        </a>
      </nav>
      <div class="row muted">{@name}</div>
    </header>
    <main class="flow">children()</main>
  </div>
  <dialog.ConfirmDialog/>
  <toasts.ToastList/>
}

// An input and its label. If what's typed is refused, Stet puts the reason after the label, inside
// the div.
pub view Field(label: Str, ...input) {<div><label>{label} <input .../></label></div>}

// What the screens share.
import avatar { Avatar }
import icons { Icon }
import router
import widgets/dialog
import widgets/toasts
import ../../src/account
import ./sign_in { SignInAgain }

// Goes around every screen, including the sign-in form.
pub view Layout(children: view()) {
  <title>"How Many Barbers to Ask"</title>
  if Server.session_ended { <SignInAgain/> }

  // An invisible screen keeps its typing and its scroll position.
  <div class.signed-out={Server.session_ended}>children()</div>
  <dialog.ConfirmDialog/>
  <toasts.ToastList/>

  // The last title wins, and the screen's may be private.
  if Server.session_ended { <title>"Sign in again"</title> }
}

// Goes around the screens that need an account.
pub view Shell(children: view()) in Layout {
  live name = await Server.account.my_name()
  live is_coordinator = await Server.account.is_coordinator()
  live section = router.segments().first() else ""

  // Several helpers may be phoning at once, so each sees what the others log.
  task live { await Server.follow_changes() }

  <div class="shell">
    <header>
      <a class="brand" href="/"><Icon name={icons.scissors}/>"Barbers to Ask"</a>
      <nav>
        <NavLink href="/" is_current={@section is "" | "days"}>
          <Icon name={icons.calendar_days}/>"Days"
        </NavLink>
        <NavLink href="/barbers" is_current={@section == "barbers"}>
          <Icon name={icons.contact}/>"Barbers"
        </NavLink>
        if @is_coordinator {
          <NavLink href="/people" is_current={@section == "people"}>
            <Icon name={icons.users}/>"Team"
          </NavLink>
          <NavLink href="/shelter" is_current={@section == "shelter"}>
            <Icon name={icons.house}/>"Shelter"
          </NavLink>
        }
      </nav>
      <div class="row">
        <a class="row account-link" href="/account" aria-label="Your account">
          <Avatar name={@name}/>
          <span class="wide-only">{@name}</span>
        </a>
        <button class="ghost small" on.click={Server.sign_out("/")}>"Sign out"</button>
      </div>
    </header>
    <main class="flow">children()</main>
  </div>
}

view NavLink(is_current: Bool, children: view(), ...a) {
  <a aria-current={if is_current { "page" }} ...>
    children()
  </a>
}

// Goes around what a visitor sees.
pub view Doorway(children: view()) {
  <main class="flow narrow doorway">
    <hgroup>
      <Icon name={icons.scissors}/>
      <h1>"How Many Barbers to Ask"</h1>
      <p>"Fill every chair on haircut day, without wearing out the volunteers."</p>
    </hgroup>
    children()
  </main>
}

// An input and its label. If what's typed is refused, Stet puts the reason after the label, inside
// the div.
pub view Field(label: Str, hint: Str = "", ...input) {
  <div>
    <label>{label} <input .../></label>
    if not hint.is_empty() { <small class="hint">{hint}</small> }
  </div>
}

// Ends a form that's in a dialog.
pub view SaveOrCancel(on.cancel) {
  <footer>
    <button class="primary">"Save"</button>
    <button type="button" on.click={on.cancel()}>"Cancel"</button>
  </footer>
}

// A link to the list that a screen was opened from.
pub view BackLink(children: view(), ...a) {
  <a class="back-link" ...><Icon name={icons.arrow_left}/>children()</a>
}

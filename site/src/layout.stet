// What the screens share.
import avatar { Avatar }
import icons { Icon }
import router
import widgets/dialog
import widgets/toasts
import widgets/tooltips
import ../../src/account
import ./sign_in { SignInAgain }

// Goes around every screen.
pub view Layout(children: view()) {
  <title>"Who Can Go Home"</title>
  if Server.session_ended { <SignInAgain/> }

  // An invisible screen keeps its typing and its scroll position.
  <div class.signed-out={Server.session_ended}>children()</div>

  // The last title wins, and the screen's may be private.
  if Server.session_ended { <title>"Sign in again"</title> }
}

// Goes around what a visitor can see.
pub view FrontDoor(children: view()) {
  <main class="flow narrow front-door">
    <hgroup>
      <Icon name={icons.pizza}/>
      <p class="name">"Who Can Go Home"</p>
      <p>"The closing list that knows who's still needed."</p>
    </hgroup>
    children()
  </main>
}

pub view VisitorLayout(children: view()) in Layout { <FrontDoor>children()</FrontDoor> }

// Goes around the screens that need an account.
pub view Shell(children: view()) in Layout {
  live name = await Server.account.my_name()
  live is_manager = await Server.account.is_manager()
  live section = router.segments().first() else ""

  task live { await Server.follow_changes() }

  // The plan moves with the clock, even when nobody changes anything.
  task keep_time {
    loop {
      await sleep(20s)
      Server.refresh()
    }
  }

  <div class="shell">
    <header>
      <a class="brand" href="/"><Icon name={icons.pizza}/>"Who Can Go Home"</a>
      <nav>
        <NavLink href="/" is_current={@section == ""}>
          <Icon name={icons.door_open}/>"Tonight"
        </NavLink>
        <NavLink href="/list" is_current={@section == "list"}>
          <Icon name={icons.list_checks}/>"Closing list"
        </NavLink>
        <NavLink href="/nights" is_current={@section == "nights"}>
          <Icon name={icons.calendar_days}/>"Past nights"
        </NavLink>
        if @is_manager {
          <NavLink href="/people" is_current={@section == "people"}>
            <Icon name={icons.users}/>"People"
          </NavLink>
        }
      </nav>
      <div class="row">
        <a class="account" href="/account" aria-label="Your account"><Avatar name={@name}/></a>
        <button class="ghost small" on.click={Server.sign_out("/")}>"Sign out"</button>
      </div>
    </header>
    <main class="flow">children()</main>
  </div>
  <dialog.ConfirmDialog/>
  <toasts.ToastList/>
  <tooltips.Tooltips/>
}

view NavLink(is_current: Bool, children: view(), ...a) {
  <a aria-current={if is_current { "page" }} ...>
    children()
  </a>
}

// An input and its label. If what's typed is refused, Stet puts the reason after the label, inside
// the div.
pub view Field(label: Str, ...input) {<div><label>{label} <input .../></label></div>}

// The buttons at the end of a dialog's form.
pub view FormButtons(submit: Str, on.cancel) {
  <footer>
    <button type="button" on.click={on.cancel()}>"Cancel"</button>
    <button class="primary">{submit}</button>
  </footer>
}

// The frame that goes around the screens.
import avatar { Avatar }
import icons { Icon }
import widgets/dialog
import widgets/toasts
import widgets/tooltips
import ../../src/account
import ./navigation { Navigation }
import ./sign_in { SignInAgain }

// Goes around every screen, including the sign-in form.
pub view Layout(children: view()) {
  <title>"Looking In Next Door"</title>
  if Server.session_ended { <SignInAgain/> }

  // An invisible screen keeps its typing and its scroll position.
  <div class.signed-out={Server.session_ended}>
    children()
    <dialog.ConfirmDialog/>
    <toasts.ToastList/>
    <tooltips.Tooltips/>
  </div>

  // The last title wins, and the screen's may be private.
  if Server.session_ended { <title>"Sign in again"</title> }
}

// Goes around the screens that need an account.
pub view Shell(children: view()) in Layout {
  live me = await Server.account.me()

  task live { await Server.follow_changes() }

  <div class="shell">
    <header>
      <a class="brand" href="/" aria-label="Looking In Next Door">
        <Icon name={icons.door_open}/><span>"Looking In Next Door"</span>
      </a>
      if @me.role is not :resident { <Navigation me={@me}/> }
      <div class="row end">
        <a href="/account" aria-label="Your account"><Avatar name={@me.contact.name}/></a>
        <button class="ghost small" on.click={Server.sign_out("/")}>"Sign out"</button>
      </div>
    </header>
    children()
  </div>
}

// An input and its label. If what's typed is refused, Stet puts the reason after the label, inside
// the div.
pub view Field(label: Str, ...input) {<div><label>{label} <input .../></label></div>}

// A dialog for a form, which ends with DialogButtons. A plain Dialog would close at a click outside
// it, and lose the typing.
pub view FormDialog(title: Str, on.close, children: view()) {
  <dialog.AlertDialog aria-label={title} class="form-dialog" on.close={on.close()}>
    <h2>{title}</h2>
    children()
  </dialog.AlertDialog>
}

pub view DialogButtons(submit: Str, on.close) {
  <footer>
    <button type="button" on.click={on.close()}>"Cancel"</button>
    <button class="primary">{submit}</button>
  </footer>
}

// What the page does when its session ends while a screen is open. The same person signs in with no
// reload, and finds the screen as they left it.
import router
import ./sign_in { SignInForm }

// Whether the form below is still waiting for someone to sign in. `Server.session_ended` can't
// tell, since it stays true from another account's sign-in until the reload that follows.
var is_waiting = false

pub view SignInAgain() {
  task start_waiting { @is_waiting = true }

  // Escape does nothing, since there's no screen to go back to. Refusing `cancel` only stops the
  // first, and later ones would close the dialogs underneath. Not every browser has `closedby`.
  <dialog
    aria-label="Sign in again"
    class="sign-in-again"
    closedby="none"
    on.keydown.escape.prevent={}
    on.cancel={}
  >
    <SignInForm on.signed_in={@is_waiting = false}/>

    // This follows the form so that it doesn't get the focus, where a typed space would press it.
    <div class="row">
      <p>"Your session has ended."</p>
      <button class="end" on.click={Nav.reload()}>"Continue as a visitor"</button>
    </div>
  </dialog>
}

// For a view whose typing would be lost if the next person pressed Back or Forward. The hold ends
// at a sign-in, or else another account would be told that there was unsaved work.
pub helper hold_while_signed_out() {
  live _hold =
    router.hold_before_leaving(Server.session_ended and @is_waiting, "Leave without saving?")
}

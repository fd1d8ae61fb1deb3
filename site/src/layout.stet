// The frames that go around the screens.
import avatar { Avatar }
import icons { Icon }
import widgets/dialog
import widgets/toasts
import widgets/tooltips
import ../../src/account
import ./sign_in { SignInAgain }

// Goes around every screen.
pub view Layout(children: view()) {
  <title>"Last Fan Standing"</title>
  if Server.session_ended { <SignInAgain/> }

  // An invisible screen keeps its typing and its scroll position.
  <div class.signed-out={Server.session_ended}>children()</div>
  <dialog.ConfirmDialog/>
  <toasts.ToastList/>
  <tooltips.Tooltips/>

  // The last title wins, and the screen's may be private.
  if Server.session_ended { <title>"Sign in again"</title> }
}

// For the screens that a visitor may see.
pub view VisitorLayout(children: view()) in Layout { <main class="flow narrow">children()</main> }

// For the screens that need an account, and aren't in a pool.
pub view HomeLayout(children: view()) in Layout {
  live name = await Server.account.my_name()

  <Frame user_name={@name}>children()</Frame>
}

pub view Frame(user_name: Str, links: view(), children: view()) {
  task live { await Server.follow_changes() }

  <div class="shell">
    <header>
      <a class="brand" href="/"><Icon name={icons.trophy}/>"Last Fan Standing"</a>
      links()
      <div class="row end">
        <a href="/account" aria-label="Your account"><Avatar name={user_name}/></a>
        <button class="ghost small" on.click={Server.sign_out("/")}>"Sign out"</button>
      </div>
    </header>
    <main class="flow">children()</main>
  </div>
}

// An input and its label. If what's typed is refused, Stet puts the reason after the label, inside
// the div.
pub view Field(label: Str, ...input) {<div><label>{label} <input .../></label></div>}

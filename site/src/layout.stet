// What the screens share.
import avatar { Avatar }
import icons { Icon }
import router
import widgets/dialog
import widgets/toasts
import ../../src/account
import ./sign_in { SignInAgain }

// Goes around every screen.
pub view Layout(children: view()) {
  <title>"Story Shortlist"</title>
  if Server.session_ended { <SignInAgain/> }

  // An invisible screen keeps its typing and its scroll position.
  <div class.signed-out={Server.session_ended}>children()</div>

  // The last title wins, and the screen's may be private.
  if Server.session_ended { <title>"Sign in again"</title> }
}

// Goes around the screens that need an account.
pub view Shell(children: view()) in Layout {
  live name = await Server.account.my_name()
  live is_clerk = await Server.account.is_clerk()

  task live { await Server.follow_changes() }

  <div class="shell">
    <header>
      <a class="brand" href="/"><Icon name={icons.feather}/>"Story Shortlist"</a>
      <nav>
        <a href="/" aria-current={if router.segments().is_empty() { "page" }}>
          <Icon name={icons.award}/>"Awards"
        </a>
        <a href="/how-it-works" aria-current={if is_at("how-it-works") { "page" }}>
          <Icon name={icons.scale}/>"How it works"
        </a>
        if @is_clerk {
          <a href="/people" aria-current={if is_at("people") { "page" }}>
            <Icon name={icons.users}/>"People"
          </a>
        }
      </nav>
      <div class="row">
        <a href="/account" class="account" aria-label="Your account"><Avatar name={@name}/></a>
        <button class="ghost" on.click={Server.sign_out("/")}>"Sign out"</button>
      </div>
    </header>
    children()
  </div>
  <dialog.ConfirmDialog/>
  <toasts.ToastList/>
}

// Whether the address ends with this segment.
pub fn is_at(segment: Str) -> Bool { router.segments().last() == segment }

// An input and its label. If what's typed is refused, Stet puts the reason after the label, inside
// the div.
pub view Field(label: Str, ...input) {<div><label>{label} <input .../></label></div>}

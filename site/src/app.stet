// The page. Each screen is a view with an address. To add one, write it in a file of its own and
// import that file here.
import calls { CallError }
import icons { Icon }
import site
import ./layout { Layout }
import ./account_screen
import ./award_screen
import ./awards_screen
import ./award_forms
import ./desk_screen
import ./method_screen
import ./people_screen
import ./reset_screens
import ./rounds_screen
import ./sign_in { SignInForm }
import ./works_screen

const config = site.Config {}

// This takes a screen's place if there's no such address, or if a query that the screen awaits is
// refused.
view ErrorPage(error: CallError) at else in Layout {
  // If a session has just ended, the layout is already offering a sign-in.
  if error.kind is :signed_out and not Server.session_ended {
    <Welcome/>
  } else {
    // This may be drawn inside an award's heading, so it isn't a <main> of its own.
    <div class="empty problem" role="alert">
      <Icon name={icons.book_x}/>
      <h2>{error.message}</h2>
      <a href="/">"Go to the awards"</a>
    </div>
  }
}

view Welcome() {
  <main class="welcome">
    <div class="stack">
      <p class="eyebrow"><Icon name={icons.feather}/>"Story Shortlist"</p>
      <h1>"A shortlist that speaks for the whole circle"</h1>
      <p class="lead">
        "Name the stories that stayed with you, spelled however you remember them. Every ballot is worth one point, and everyone can read the count."
      </p>
    </div>
    <SignInForm/>
  </main>
}

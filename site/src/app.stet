// The page. Each screen is a view with an address. To add one, write it in a file of its own and
// import that file here.
import calls { CallError }
import site
import ./last_move
import ./layout { Layout }
import ./account_screen
import ./offer_screen
import ./reset_screens
import ./review/screen
import ./roster_screen
import ./settings_screen
import ./spreads_screen
import ./staff_screen
import ./sign_in { SignInForm }

// A warning only counts as seen if the view that shows it says so, or if it names nobody.
claim never uses calls.Seen.of except [last_move.remove_if_harmless]

// The page's settings, which an ordinary app leaves as they are.
const config = site.Config {}

// This takes a screen's place if there's no such address, or if a query that the screen awaits is
// refused.
view ErrorPage(error: CallError) at else in Layout {
  <main class="flow narrow">
    // If a session has just ended, the layout is already offering a sign-in.
    if error.kind is :signed_out and not Server.session_ended {
      <SignInForm/>
    } else {
      <h1>{error.message}</h1>
      <a href="/">"Go to the front page"</a>
    }
  </main>
}

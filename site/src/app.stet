// The page. Each screen is a view with an address. To add one, write it in a file of its own and
// import that file here.
import calls { CallError }
import site
import ./layout { Porch }
import ./account_screen
import ./agenda_screen
import ./door_screen
import ./growers_screen
import ./journal_screen
import ./meetings_screen
import ./motion_screen
import ./people_screen
import ./queue_screen
import ./request_screens
import ./reset_screens
import ./roll_screen
import ./sign_in { SignInForm }

// The page's settings, which an ordinary app leaves as they are.
const config = site.Config {}

// This takes a screen's place if there's no such address, or if a query that the screen awaits is
// refused.
view ErrorPage(error: CallError) at else in Porch {
  // If a session has just ended, the layout is already offering a sign-in.
  if error.kind is :signed_out and not Server.session_ended {
    <SignInForm/>
  } else {
    <div class="card stack">
      <h1>{error.message}</h1>
      <div class="row">
        <a class="button primary" href="/" rel="external">"Go to the meetings"</a>
        <button on.click={Server.sign_out("/")}>"Sign out"</button>
      </div>
    </div>
  }
}

// The page. Each screen is a view with an address. To add one, write it in a file of its own and
// import that file here.
import calls { CallError }
import icons { Icon }
import router
import site
import ./layout { Layout, Porch }
import ./account_screen
import ./agenda_screen
import ./door_screen
import ./growers_screen
import ./hall_screen
import ./journal_screen
import ./meetings_screen
import ./motion_screen
import ./people_screen
import ./queue_screen
import ./request_screens
import ./reset_screens
import ./roll_screen
import ./sign_in { SignInForm }

// The page's settings are Stet's defaults.
const config = site.Config {}

// This takes a screen's place if there's no such address, or if a query that the screen awaits is
// refused.
view ErrorPage(error: CallError) at else in Layout {
  // If a session has just ended, the layout is already offering a sign-in.
  if error.kind is :signed_out and not Server.session_ended {
    <Porch><SignInForm/></Porch>
  } else {
    <div class="empty">
      <Icon name={icons.grape}/>
      <h1>{error.message}</h1>
      if not router.segments().is_empty() { <a href="/">"Go to the meetings"</a> }
    </div>
  }
}

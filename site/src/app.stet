// The page. Each screen is a view with an address. To add one, write it in a file of its own and
// import that file here.
import calls { CallError }
import site
import ./layout { Doorstep, Layout }
import ./account_screen
import ./finder_screen
import ./homes_screen
import ./hunt/hunt_screen
import ./my_reports_screen
import ./reset_screens
import ./rounds/room_screen
import ./rounds/rooms_screen
import ./setup/clock_tab
import ./setup/people_tab
import ./setup/rooms_tab
import ./setup/things_tab
import ./sign_in { SignInForm }

// The page's settings, which are all at their defaults.
const config = site.Config {}

// This takes a screen's place if there's no such address, or if a query that the screen awaits is
// refused.
view ErrorPage(error: CallError) at else in Layout {
  // If a session has just ended, the layout is already offering a sign-in.
  if error.kind is :signed_out and not Server.session_ended {
    <Doorstep><SignInForm/></Doorstep>
  } else {
    <div class="dead-end">
      <h1>{error.message}</h1>
      <a href="/">"Back to the finder"</a>
    </div>
  }
}

// The page. Each screen is a view with an address. To add one, write it in a file of its own and
// import that file here.
import calls { CallError }
import site
import ./layout { FrontDoor, Layout }
import ./account_screen
import ./tonight_screen
import ./history_screens
import ./list_screen
import ./people_screen
import ./reset_screens
import ./send_home_screen
import ./sign_in { SignInForm }

// The page's settings, which an ordinary app leaves as they are.
const config = site.Config {}

// This takes a screen's place if there's no such address, or if a query that the screen awaits is
// refused.
view ErrorPage(error: CallError) at else in Layout {
  // If a session has just ended, the layout is already offering a sign-in.
  if error.kind is :signed_out and not Server.session_ended {
    <FrontDoor><SignInForm/></FrontDoor>
  } else {
    <div class="error-page">
      <h1>{error.message}</h1>
      <a href="/">"Back to tonight"</a>
    </div>
  }
}

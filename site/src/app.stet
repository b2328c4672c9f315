// The page. Each screen is a view with an address. To add one, write it in a file of its own and
// import that file here.
import calls { CallError }
import site
import ./account_screen
import ./customers_screen
import ./draft_screen
import ./edition_screens
import ./editions_screen
import ./home_screen
import ./layout { Shell }
import ./people_screen
import ./preview_screen
import ./publish_screen
import ./record_screens
import ./reset_screens
import ./welcome { Welcome }

// The page's settings, which an ordinary app leaves as they are.
const config = site.Config {}

// This takes a screen's place if there's no such address, or if a query that the screen awaits is
// refused.
view ErrorPage(error: CallError) at else in Shell {
  // If a session has just ended, the layout is already offering a sign-in.
  if error.kind is :signed_out and not Server.session_ended {
    <Welcome/>
  } else {
    <h1>{error.message}</h1>
    <p><a href="/">"Go to the first page"</a></p>
  }
}

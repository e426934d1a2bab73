// The page. Each screen is a view with an address, in one of the files that are imported here.
import calls { CallError }
import site
import ./layout { Layout }
import ./account_screen
import ./card_screen
import ./chart_screen
import ./desk_screen
import ./item_screen
import ./people_screen
import ./reset_screens
import ./results_screen
import ./welcome { Welcome }

// The page's settings, which an ordinary app leaves as they are.
const config = site.Config {}

// This takes a screen's place if there's no such address, or if a query that the screen awaits is
// refused.
view ErrorPage(error: CallError) at else in Layout {
  <div class="page doorstep">
    // If a session has just ended, the layout is already offering a sign-in.
    if error.kind is :signed_out and not Server.session_ended {
      <Welcome/>
    } else if error.code == "waiting" {
      <hgroup><h1>"Nearly there"</h1><p>{error.message}</p></hgroup>
    } else {
      <h1>{error.message}</h1>
      <a href="/">"Back to the chart"</a>
    }
  </div>
}

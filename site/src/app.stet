// The page. Each screen is a view with an address. To add one, write it in a file of its own and
// import that file here.
import calls { CallError }
import icons { Icon }
import site
import ./layout { Layout }
import ./about_screen
import ./account_screen
import ./home_screen
import ./house_rules { HouseRules }
import ./join_screen
import ./new_pool_screen
import ./people_screen
import ./picks_screen
import ./planner_screen
import ./reset_screens
import ./schedule_screen
import ./settings_screen
import ./sign_in { SignInForm }
import ./standings_screen
import ./teams_screen

// The page's settings, which an ordinary app leaves as they are.
const config = site.Config {}

// This takes a screen's place if there's no such address, or if a query that the screen awaits is
// refused.
view ErrorPage(error: CallError) at else in Layout {
  // If a session has just ended, the layout is already offering a sign-in.
  if error.kind is :signed_out and not Server.session_ended {
    <main class="welcome">
      <div class="turf stack">
        <Icon name={icons.trophy}/><h1>"Last Fan Standing"</h1><HouseRules/>
      </div>
      <SignInForm/>
    </main>
  } else {
    <main class="flow narrow"><h1>{error.message}</h1><a href="/">"Go to your pools"</a></main>
  }
}

// The page. Each screen is a view with an address. To add one, write it in a file of its own and
// import that file here.
import calls { CallError }
import site
import ./layout { Layout }
import ./account_screen
import ./equipment_screen
import ./inspections_screen
import ./item_screen
import ./log_screen
import ./people_screen
import ./reset_screens
import ./return_screen
import ./rules_screen { Steps }
import ./seasons_screen
import ./sign_in { SignInForm }
import ./standings_screen
import ./volunteer_screen
import ./workbench_screen

// The page's settings, which an ordinary app leaves as they are.
const config = site.Config {}

// This takes a screen's place if there's no such address, or if a query that the screen awaits is
// refused.
view ErrorPage(error: CallError) at else in Layout {
  // If a session has just ended, the layout is already offering a sign-in.
  if error.kind is :signed_out and not Server.session_ended {
    <Welcome/>
  } else {
    <main class="flow narrow">
      <h1>{error.message}</h1>
      <a href="/">"Back to the league"</a>
    </main>
  }
}

view Welcome() {
  <main class="welcome">
    <div class="stack dark pitch">
      <h1>"Repairs That Last League"</h1>
      <p>"Points for every wheelchair and walker that stays mended."</p>
      <Steps/>
    </div>
    <SignInForm/>
  </main>
}

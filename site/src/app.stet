// The page. Each screen is a view with an address, in one of the files that's imported here.
import calls { CallError }
import site
import ./layout { Gate, Layout }
import ./account_screen
import ./drill_screen
import ./home_screen
import ./log_screen
import ./people_screen
import ./plan_screen
import ./plans_screen
import ./reset_screens
import ./sign_in { SignInForm }
import ./start_screen
import ./trends_screen

const config = site.Config {}

// This takes a screen's place if there's no such address, or if a query that the screen awaits is
// refused.
view ErrorPage(error: CallError) at else in Layout {
  <Gate>
    // If a session has just ended, the layout is already offering a sign-in.
    if error.kind is :signed_out and not Server.session_ended {
      <SignInForm/>
    } else {
      <h1>{error.message}</h1>
      <a href="/">"Go to the home screen"</a>
    }
  </Gate>
}

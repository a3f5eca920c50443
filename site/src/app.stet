// The page. Each screen is a view with an address. To add one, write it in a file of its own and
// import that file here.
import calls { CallError }
import site
import ./layout { Shell }
import ./account_screen
import ./ask_screen
import ./bakes_screen
import ./board_screen
import ./carried_request
import ./change_screen
import ./days_screen
import ./people_screen
import ./reset_screens
import ./sign_in { SignInForm }
import ./sign_in_screen

// Neighbors may share a device, so a request that wasn't sent goes when its neighbor signs out.
const config = site.Config { erase_unsent_at_sign_out: true }

// Signing in loads the page afresh, so this runs then, whichever screen that's on.
task hand_over_request { carried_request.hand_over() }

// This takes a screen's place if there's no such address, or if a query that the screen awaits is
// refused.
view ErrorPage(error: CallError) at else in Shell {
  // If a session has just ended, the layout is already offering a sign-in.
  if error.kind is :signed_out and not Server.session_ended {
    <SignInForm/>
  } else {
    <h1>{error.message}</h1>
    <a href="/">"Go to the first page"</a>
  }
}

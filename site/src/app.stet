// The page. Each screen is a view with an address, and only exists if its file is imported here.
import calls { CallError }
import site
import ./account_screen
import ./board_screen
import ./copies_screen
import ./inbox_screen
import ./layout { Layout }
import ./letter_screens
import ./people_screen
import ./plan_form_screens
import ./plan_screen
import ./publish_screen
import ./reset_screens
import ./response_screens
import ./sign_in { SignInForm }
import ./uncovered_screen
import ./workbench_screen
import ./write_screen

// Residents may share a computer, as at the library, so an unsent letter mustn't stay on it.
const config = site.Config { erase_unsent_at_sign_out: true }

// This takes a screen's place if there's no such address, or if a query that the screen awaits is
// refused.
view ErrorPage(error: CallError) at else in Layout {
  // If a session has just ended, the layout is already offering a sign-in.
  if error.kind is :signed_out and not Server.session_ended {
    <SignInForm/>
  } else {
    <h1>
      if error.kind is :forbidden { "Only planners can open this page." } else { {error.message} }
    </h1>
    <a href="/">"Go to the plans"</a>
  }
}

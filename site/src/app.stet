// The page. Each screen is a view with an address. To add one, write it in a file of its own and
// import that file here.
import calls { CallError }
import ./layout { Centered, Layout }
import ./account_screen
import ./board_screen
import ./branch_screen
import ./branches_screen
import ./explain_screen
import ./explanation_screen
import ./explanations_screen
import ./filing_screen
import ./home_screen
import ./line_screen
import ./lines_screen
import ./people_screen
import ./range_log_screen
import ./ranges_screen
import ./reset_screens
import ./return_screen
import ./sign_in { SignInForm }

// This takes a screen's place if there's no such address, or if a query that the screen awaits is
// refused.
view ErrorPage(error: CallError) at else in Layout {
  // If a session has just ended, the layout is already offering a sign-in.
  if error.kind is :signed_out and not Server.session_ended {
    <Centered><SignInForm/></Centered>
  } else {
    <div class="empty refusal">
      <h1>{error.message}</h1>
      <a href="/">"Go to the first screen"</a>
    </div>
  }
}

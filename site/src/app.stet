// The page. Each screen is a view with an address. To add one, write it in a file of its own and
// import that file here.
import calls { CallError }
import site
import ./layout { Door, Layout }
import ./account_book_screen
import ./account_screen
import ./grants_screen
import ./letter_screen
import ./people_screen
import ./receipts_screen
import ./report_screen
import ./reset_screens
import ./sign_in { SignInForm }

// The page's settings, which an ordinary app leaves as they are.
const config = site.Config {}

// This takes a screen's place if there's no such address, or if a query that the screen awaits is
// refused.
view ErrorPage(error: CallError) at else in Layout {
  <Door>
    // If a session has just ended, the layout is already offering a sign-in.
    if error.kind is :signed_out and not Server.session_ended {
      <SignInForm/>
      <p class="muted">"Reporting on a grant? " <a href="/">"Enter your code instead."</a></p>
    } else {
      <h1>{error.message}</h1>
      <nav class="row">
        <a href="/">"Open a report"</a>
        <a href="/desk">"Go to the review desk"</a>
      </nav>
    }
  </Door>
}

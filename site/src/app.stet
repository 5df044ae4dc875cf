// The page. Each screen is a view with an address. To add one, write it in a file of its own and
// import that file here.
import calls { CallError }
import locale
import site
import ./layout { Layout }
import ./account_screen
import ./clock
import ./details_screens
import ./home_screen
import ./job_screen
import ./office_screen
import ./people_screen
import ./request_screen
import ./reset_screens
import ./sign_in { SignInForm }

// These go by the device's rules for a time zone, which may not be the server's, so use clock.stet.
// The two screens have a data table, which calls them for any Moment that it draws itself.
claim never uses locale.moment_time
claim never uses locale.moment_date except [office_screen.OfficeScreen, people_screen.PeopleScreen]
claim never uses locale.date_time except [office_screen.OfficeScreen, people_screen.PeopleScreen]
claim never uses locale.local_date
claim never uses locale.moment_at
claim never uses locale.utc_offset except [clock.device_differs]

// The page's settings, which an ordinary app leaves as they are.
const config = site.Config {}

// This takes a screen's place if there's no such address, or if a query that the screen awaits is
// refused.
view ErrorPage(error: CallError) at else in Layout {
  // If a session has just ended, the layout is already offering a sign-in.
  if error.kind is :signed_out and not Server.session_ended {
    <main class="flow narrow"><SignInForm/></main>
  } else {
    <main class="flow narrow">
      <h1>{error.message}</h1>
      <a href="/">"Go to your jobs"</a>
    </main>
  }
}

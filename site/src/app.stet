// The page. Each screen is a view with an address.
import calls { CallError }
import site
import ./layout { Doorway, Layout }
import ./account_screen
import ./board_screen
import ./calls_screen
import ./fleet_screen
import ./people_screen
import ./reservation_screen
import ./reservations_screen
import ./reserve_screen
import ./reset_screens
import ./settings_screen
import ./standby_screen
import ./standbys_screen
import ./today_screen
import ./sign_in { SignInForm }

const config = site.Config {}

// This takes a screen's place if there's no such address, or if a query that the screen awaits is
// refused.
view ErrorPage(error: CallError) at else in Layout {
  // If a session has just ended, the layout is already offering a sign-in.
  if error.kind is :signed_out and not Server.session_ended {
    <Doorway><SignInForm/></Doorway>
  } else {
    <div class="empty">
      <h1>{error.message}</h1>
      <a href="/">"Back to the book"</a>
    </div>
  }
}

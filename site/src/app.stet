// The page. Each screen is a view with an address. To add one, write it in a file of its own and
// import that file here.
import calls { CallError }
import icons { Icon }
import site
import ../../src/rounds
import ./layout { Layout, Masthead }
import ./account_screen
import ./deal_screen
import ./deals_screen
import ./new_run_screen
import ./pairs_screen
import ./people_screen
import ./reset_screens
import ./run_screen
import ./sign_in { SignInForm }
import ./team_picker
import ./terms_screens

// No screen saves a deal without looking for names that were typed but not picked.
claim before Server.rounds.open(_) { team_picker.check_all_picked called }
claim before Server.rounds.update(_, _) { team_picker.check_all_picked called }

// A deal's draft has its pool and its team, which shouldn't be left on a shared device.
const config = site.Config { erase_unsent_at_sign_out: true }

// This takes a screen's place if there's no such address, or if a query that the screen awaits is
// refused.
view ErrorPage(error: CallError) at else in Layout {
  // If a session has just ended, the layout is already offering a sign-in.
  if error.kind is :signed_out and not Server.session_ended {
    <Masthead><SignInForm/></Masthead>
  } else {
    <div class="empty">
      <Icon name={icons.tower_control}/>
      <h1>{error.message}</h1>
      <a href="/">"Go to your deals"</a>
    </div>
  }
}

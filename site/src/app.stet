// The page. Each screen is a view with an address. To add one, write it in a file of its own and
// import that file here.
import calls { CallError }
import messages { translate }
import site
import ./layout { Layout, Welcome }
import ./account_screen
import ./board_screen
import ./draft_screen
import ./lesson_screen
import ./people_screen
import ./procedure_screen
import ./procedures_screen
import ./queue_screen
import ./reset_screens
import ./review_screen
import ./revision_screen
import ./sign_in { SignInForm }
import ./training_screen

// People share the tablets on the line, so a sign-out erases any draft that wasn't saved.
const config = site.Config { erase_unsent_at_sign_out: true }

// This takes a screen's place if there's no such address, or if a query that the screen awaits is
// refused.
view ErrorPage(error: CallError) at else in Layout {
  // If a session has just ended, the layout is already offering a sign-in.
  if error.kind is :signed_out and not Server.session_ended {
    <Welcome><SignInForm/></Welcome>
  } else {
    <div class="empty">
      <h1>{error.message}</h1>
      <a class="button" href="/">{translate("Go to the start")}</a>
    </div>
  }
}

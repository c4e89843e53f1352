// The frames that go around the screens.
import avatar { Avatar }
import icons { Icon }
import messages { translate }
import router
import widgets/dialog
import widgets/toasts
import widgets/tooltips
import ../../src/account
import ./sign_in { SignInAgain }

// Goes around every screen.
view Layout(children: view()) {
  <title>"Em Dia"</title>
  if Server.session_ended { <SignInAgain/> }

  // An invisible screen keeps its typing and its scroll position.
  <div class.signed-out={Server.session_ended}>children()</div>

  // The last title wins, and the screen's may be private.
  if Server.session_ended { <title>{translate("Sign in again")}</title> }
}

// Goes around the screens that a visitor may see.
pub view Doorway(children: view()) in Layout {
  <main class="flow narrow doorway">
    <hgroup>
      <p class="wordmark"><Icon name={icons.clipboard_check}/>"Em Dia"</p>
      <p>{translate("Know what changed before you run the station.")}</p>
    </hgroup>
    children()
  </main>
}

// Goes around the screens that need an account.
pub view Shell(children: view()) in Layout {
  live me = await Server.account.me()
  live section = router.segments().first() else ""

  task live { await Server.follow_changes() }

  <div class="shell">
    <header>
      <a class="brand" href="/"><Icon name={icons.clipboard_check}/>"Em Dia"</a>
      <nav>
        <a href="/my-stations" aria-current={if @section == "my-stations" { "page" }}>
          <Icon name={icons.hard_hat}/>{translate("My stations")}
        </a>
        <a href="/" aria-current={if @section == "" { "page" }}>
          <Icon name={icons.book_open_text}/>{translate("Procedures")}
        </a>
        if @me.duties.has(:manage_people) {
          <a href="/people" aria-current={if @section == "people" { "page" }}>
            <Icon name={icons.users}/>{translate("People")}
          </a>
        }
      </nav>
      <div class="row">
        <a class="person" href="/account" aria-label={translate("Your account")}>
          <Avatar name={@me.name}/><span class="wide-only">{@me.name}</span>
        </a>
        <button class="ghost small" on.click={Server.sign_out("/")}>{translate("Sign out")}</button>
      </div>
    </header>
    <main class="flow">children()</main>
  </div>
  <dialog.ConfirmDialog/>
  <toasts.ToastList/>
  <tooltips.Tooltips/>
}

// An input and its label. If what's typed is refused, Stet puts the reason after the label, inside
// the div.
pub view Field(label: Str, ...input) {<div><label>{label} <input .../></label></div>}

// The frames that go around the screens.
import avatar { Avatar }
import drafts
import icons { Icon }
import messages { translate }
import router
import widgets/dialog
import widgets/toasts
import widgets/tooltips
import ../../src/access { Duty }
import ../../src/account
import ../../src/procedures
import ./sign_in { SignInAgain }
import ./words { say }

// Goes around every screen.
pub view Layout(children: view()) {
  <title>"Em Dia"</title>
  if Server.session_ended { <SignInAgain/> }

  // An invisible screen keeps its typing and its scroll position.
  <div class.signed-out={Server.session_ended}>children()</div>

  // The last title wins, and the screen's may be private.
  if Server.session_ended { <title>{translate("Sign in again")}</title> }
}

// Goes around the screens that a visitor may see.
pub view Doorway(children: view()) in Layout { <Welcome>children()</Welcome> }

pub view Welcome(children: view()) {
  <main class="flow narrow doorway">
    <hgroup>
      <p class="wordmark"><Icon name={icons.clipboard_check}/>"Em Dia"</p>
      <p>{translate("Know what changed before you run the station.")}</p>
    </hgroup>
    children()
    <Languages/>
  </main>
}

// Goes around the screens that need an account.
pub view Shell(children: view()) in Layout {
  live me = await Server.account.me()
  live overdue = await Server.procedures.overdue()

  task live { await Server.follow_changes() }

  <div class="shell">
    <header>
      <a class="brand" href="/"><Icon name={icons.clipboard_check}/>"Em Dia"</a>
      <Navigation duties={@me.duties}/>
      <div class="row">
        <a class="person" href="/account" aria-label={translate("Your account")}>
          <Avatar name={@me.name}/><span class="own-name">{@me.name}</span>
        </a>
        <button class="ghost small" on.click={Server.sign_out("/")}>{translate("Sign out")}</button>
      </div>
    </header>
    <main class="flow">
      for at, station in @overdue key at {
        <p class="alert danger" role="alert">{say(:overdue(station))}</p>
      }
      children()
      <drafts.UnsavedDrafts/>
    </main>
  </div>
  <dialog.ConfirmDialog/>
  <toasts.ToastList/>
  <tooltips.Tooltips/>
}

view Navigation(duties: [Duty]) {
  <nav>
    if duties.has(:oversee) {
      <NavLink section=""><Icon name={icons.layout_grid}/>{translate("Board")}</NavLink>
      <NavLink section="demonstrations">
        <Icon name={icons.eye}/>{translate("Demonstrations")}
      </NavLink>
    }
    <NavLink section={if duties.has(:oversee) { "my-stations" } else { "" }}>
      <Icon name={icons.hard_hat}/>{translate("My stations")}
    </NavLink>
    <NavLink section="procedures">
      <Icon name={icons.book_open_text}/>{translate("Procedures")}
    </NavLink>
    if duties.has(:manage_people) {
      <NavLink section="people"><Icon name={icons.users}/>{translate("People")}</NavLink>
    }
  </nav>
}

view NavLink(section: Str, children: view()) {
  live is_current = (router.segments().first() else "") == section

  <a
    href={if section.is_empty() { "/" } else { "/{section}" }}
    aria-current={if @is_current { "page" }}
  >
    children()
  </a>
}

// The device remembers the choice. Until then, the server goes by the browser's language.
pub view Languages() {
  <p class="row languages">
    <a href="?lang=pt" lang="pt">"Português"</a>
    <a href="?lang=en" lang="en">"English"</a>
  </p>
}

// An input and its label. If what's typed is refused, Stet puts the reason after the label, inside
// the div.
pub view Field(label: Str, ...input) {<div><label>{label} <input .../></label></div>}

// What the screens share.
import avatar { Avatar }
import icons { Icon }
import router
import widgets/dialog
import widgets/menus
import widgets/toasts
import ../../src/account
import ./sign_in { SignInAgain }

// Goes around every screen.
pub view Layout(children: view()) {
  <title>"Meeting Roll"</title>
  if Server.session_ended { <SignInAgain/> }

  // An invisible screen keeps its typing and its scroll position.
  <div class.signed-out={Server.session_ended}>children()</div>

  // The last title wins, and the screen's may be private.
  if Server.session_ended { <title>"Sign in again"</title> }
}

// Goes around the screens that a visitor may see.
pub view VisitorLayout(children: view()) in Layout { <Porch>children()</Porch> }

pub view Porch(children: view()) {
  <main class="flow narrow porch">
    <hgroup>
      <p class="brand"><Icon name={icons.grape}/>"Meeting Roll"</p>
      <p>"Who carries each grower's vote at the cooperative's meeting."</p>
    </hgroup>
    children()
  </main>
}

// Goes around the screens that need an account.
pub view Shell(children: view()) in Layout {
  live name = await Server.account.my_name()
  live is_secretary = await Server.account.is_secretary()
  live area = router.segments().first() else "meetings"

  task live { await Server.follow_changes() }

  <div class="shell">
    <header>
      <a class="brand" href="/"><Icon name={icons.grape}/>"Meeting Roll"</a>
      <nav aria-label="Main">
        <a href="/" aria-current={if @area == "meetings" { "page" }}>
          <Icon name={icons.calendar_days}/>"Meetings"
        </a>
        <a href="/growers" aria-current={if @area == "growers" { "page" }}>
          <Icon name={icons.book_user}/>"Growers"
        </a>
        if @is_secretary {
          <a href="/people" aria-current={if @area == "people" { "page" }}>
            <Icon name={icons.key_round}/>"Accounts"
          </a>
        }
      </nav>
      <div class="row screen-only">
        <a href="/account" class="own-account" aria-label="Your account">
          <Avatar name={@name}/>
          <span class="wide-only">{@name}</span>
        </a>
        <button class="ghost small" on.click={Server.sign_out("/")}>"Sign out"</button>
      </div>
    </header>
    <main class="flow">children()</main>
  </div>
  <dialog.ConfirmDialog/>
  <toasts.ToastList/>
}

// An input and its label. If what's typed is refused, Stet puts the reason after the label, inside
// the div.
pub view Field(label: Str, ...input) {<div><label>{label} <input .../></label></div>}

// The buttons that end a dialog's form.
pub view FormButtons(accept: Str, on.cancel) {
  <footer>
    <button type="button" on.click={on.cancel()}>"Cancel"</button>
    <button class="primary">{accept}</button>
  </footer>
}

// The menu at the end of a row.
pub view MoreMenu(subject: Str, children: view()) {
  <menus.Menu class="ghost icon small" aria-label="More for {subject}">
    view label() { <Icon name={icons.ellipsis}/> }
    children()
  </menus.Menu>
}

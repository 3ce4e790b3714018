// What the screens share.
import avatar { Avatar }
import icons { Icon }
import router
import widgets/dialog
import widgets/tooltips
import ../../src/account
import ./sign_in { SignInAgain }

// Goes around every screen.
pub view Layout(children: view()) {
  <title>"Before the Book Comes Out"</title>
  if Server.session_ended { <SignInAgain/> }

  // An invisible screen keeps its typing and its scroll position.
  <div class.signed-out={Server.session_ended}>children()</div>

  // The last title wins, and the screen's may be private.
  if Server.session_ended { <title>"Sign in again"</title> }
}

// Goes around the screens that need no account.
pub view Porch(children: view()) in Layout { <main class="flow narrow">children()</main> }

// Goes around the screens that need an account.
pub view Shell(children: view()) in Layout {
  live name = await Server.account.my_name()
  live role = await Server.account.my_role()

  task live { await Server.follow_changes() }

  <div class="shell">
    <header>
      <a class="brand" href="/"><Icon name={icons.feather}/>"Before the Book"</a>
      <nav>
        if @role is :translator {
          <NavLink to="/desk" section="desk"><Icon name={icons.inbox}/>"Desk"</NavLink>
          <NavLink to="/ledger" section="ledger"><Icon name={icons.mails}/>"Offers"</NavLink>
          <NavLink to="/books" section="books"><Icon name={icons.book_open}/>"Books"</NavLink>
          <NavLink to="/people" section="people"><Icon name={icons.users}/>"People"</NavLink>
        } else {
          <NavLink to="/poems" section="poems"><Icon name={icons.scroll_text}/>"Poems"</NavLink>
          <NavLink to="/offers" section="offers"><Icon name={icons.mails}/>"Your offers"</NavLink>
        }
      </nav>
      <div class="row">
        <a href="/account" aria-label="Your account"><Avatar name={@name}/></a>
        <button class="ghost small" on.click={Server.sign_out("/")}>"Sign out"</button>
      </div>
    </header>
    <main class="flow">children()</main>
  </div>
  <dialog.ConfirmDialog/>
  <tooltips.Tooltips/>
}

// `section` is the first segment of the addresses at which the link is marked as the current one.
view NavLink(to: Href, section: Str, children: view()) {
  <a href={to} aria-current={if router.segments().first() == section { "page" }}>
    children()
  </a>
}

// An input and its label. If what's typed is refused, Stet puts the reason after the label, inside
// the div.
pub view Field(label: Str, hint: Str = "", ...input) {
  <div class="field">
    <label>{label} <input .../></label>
    if not hint.is_empty() { <small class="muted">{hint}</small> }
  </div>
}

// The foot of a form that's in a dialog.
pub view DialogButtons(label: Str, way_back: Str = "Cancel", on.cancel) {
  <footer>
    <button type="button" on.click={on.cancel()}>{way_back}</button>
    <button class="primary">{label}</button>
  </footer>
}

pub view Byline(poet: Str, original_title: Str) {
  {poet}
  if not original_title.is_blank() { " · " <span lang="ko">{original_title}</span> }
}

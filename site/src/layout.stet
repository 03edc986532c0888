// What goes around the screens.
import avatar { Avatar }
import icons { Icon }
import router
import widgets/dialog
import widgets/menus
import widgets/toasts
import widgets/tooltips
import ../../src/masthead
import ../../src/warnings
import ./correction_dialog { CorrectionDialog }
import ./sign_in { SignInAgain }

// Goes around every screen, including those for visitors.
pub view Layout(children: view()) {
  <title>"Does This Tip Still Work?"</title>
  if Server.session_ended { <SignInAgain/> }

  // An invisible screen keeps its typing and its scroll position.
  <div class.signed-out={Server.session_ended}>
    children()
    <CorrectionDialog/>
  </div>
  <dialog.ConfirmDialog/>
  <toasts.ToastList/>
  <tooltips.Tooltips/>

  // The last title wins, and the screen's may be private.
  if Server.session_ended { <title>"Sign in again"</title> }
}

// Goes around a form that needs no account.
pub view Plain(children: view()) in Layout { <main class="flow narrow">children()</main> }

// Goes around the screens for members.
pub view Shell(children: view()) in Layout {
  live me = await Server.masthead.get()
  live warnings = await Server.warnings.list()

  // This shows what other members do while a screen is open.
  task live { await Server.follow_changes() }

  <div class="shell">
    <header class="dark masthead">
      <a class="brand" href="/"><Icon name={icons.plane_takeoff}/>"Does This Tip Still Work?"</a>
      <nav>
        <NavLink section="" href="/"><Icon name={icons.list_ordered}/>"Board"</NavLink>
        <NavLink section="saved" href="/saved">
          <Icon name={icons.bookmark}/>"Saved" <Count count={@warnings.size}/>
        </NavLink>
        <NavLink section="logbook" href="/logbook">
          <Icon name={icons.notebook_pen}/>"Logbook"
        </NavLink>
        if @me.flagged is some(count) {
          <NavLink section="moderation" href="/moderation">
            <Icon name={icons.gavel}/>"Moderation" <Count count={count}/>
          </NavLink>
        }
      </nav>
      <div class="row"><AccountMenu name={@me.name} is_moderator={@me.flagged is not none}/></div>
    </header>
    <main class="flow">children()</main>
  </div>
}

view AccountMenu(name: Str, is_moderator: Bool) {
  <menus.Menu aria-label="Your account" class="ghost">
    view label() {
      <Avatar name={name}/> <span class="wide-only own-name">{name}</span>
    }
    <menus.MenuLink href="/account">"Settings"</menus.MenuLink>
    if is_moderator { <menus.MenuLink href="/people">"People"</menus.MenuLink> }
    <menus.MenuItem on.click={Server.sign_out("/")}>"Sign out"</menus.MenuItem>
  </menus.Menu>
}

// `section` is how the addresses begin at which this link is the current one.
view NavLink(section: Str, children: view(), ...a) {
  <a aria-current={if (router.segments().first() else "") == section { "page" }} ...>
    children()
  </a>
}

view Count(count: Int) {
  if count > 0 { " " <span class="count">"{count}"</span> }
}

// An input and its label. If what's typed is refused, Stet puts the reason after the label, inside
// the div.
pub view Field(label: Str, ...input) {<div><label>{label} <input .../></label></div>}

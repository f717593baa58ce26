// What the screens share.
import avatar { Avatar }
import drafts
import icons { Icon }
import router
import widgets/dialog
import widgets/menus
import widgets/toasts
import ../../src/account
import ../../src/review
import ./sign_in { SignInAgain }

// Goes around every screen, including the sign-in form.
pub view Layout(children: view()) {
  <title>"What We Assumed"</title>
  if Server.session_ended { <SignInAgain/> }

  // An invisible screen keeps its typing and its scroll position.
  <div class.signed-out={Server.session_ended}>children()</div>

  // The last title wins, and the screen's may be private.
  if Server.session_ended { <title>"Sign in again"</title> }
}

// Goes around the screens that a visitor can see.
pub view VisitorLayout(children: view()) in Layout { <Lobby>children()</Lobby> }

pub view Lobby(children: view()) {
  <main class="flow narrow lobby">
    <Brand/>
    <p class="muted">"Our design decisions, and what each one rests on."</p>
    children()
  </main>
}

// Goes around the screens that need an account.
pub view Shell(children: view()) in Layout {
  live name = await Server.account.my_name()
  live is_architect = await Server.account.is_architect()
  live waiting = await Server.review.waiting_count()

  task live { await Server.follow_changes() }

  <div class="shell">
    <header>
      <Brand/>
      <nav>
        <NavLink section="">
          <Icon name={icons.activity}/>
          "Review"
          if @waiting > 0 {
            <span class="badge warning" title="Waiting for you">"{@waiting}"</span>
          }
        </NavLink>
        <NavLink section="decisions"><Icon name={icons.scroll_text}/>"Decisions"</NavLink>
        <NavLink section="assumptions"><Icon name={icons.anchor}/>"Assumptions"</NavLink>
        <NavLink section="map"><Icon name={icons.waypoints}/>"Map"</NavLink>
        if @is_architect {
          <NavLink section="people"><Icon name={icons.users}/>"People"</NavLink>
        }
      </nav>
      <menus.Menu aria-label="Your account" class="ghost">
        view label() {
          <Avatar name={@name}/>
          <span class="wide-only">{@name}</span>
        }
        <menus.MenuLink href="/account">"Account"</menus.MenuLink>
        <menus.MenuItem on.click={Server.sign_out("/")}>"Sign out"</menus.MenuItem>
      </menus.Menu>
    </header>
    <main class="flow">
      children()
      <drafts.UnsavedDrafts/>
    </main>
  </div>
  <toasts.ToastList/>
  <dialog.ConfirmDialog/>
}

view Brand() {
  <a class="brand" href="/"><Icon name={icons.landmark}/>"What We Assumed"</a>
}

view NavLink(section: Str, children: view()) {
  live target: Href = if section.is_empty() { "/" } else { "/{section}" }
  live is_current = (router.segments().first() else "") == section

  <a href={@target} aria-current={if @is_current { "page" }}>
    children()
  </a>
}

// An input and its label. If what's typed is refused, Stet puts the reason after the label, inside
// the div.
pub view Field(label: Str, ...input) {<div><label>{label} <input .../></label></div>}

pub view TextArea(label: Str, ...textarea) {
  <div><label>{label} <textarea ...></textarea></label></div>
}

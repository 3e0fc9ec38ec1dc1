// What the screens share.
import avatar { Avatar }
import icons { Icon }
import widgets/dialog
import widgets/menus
import widgets/toasts
import widgets/tooltips
import ../../src/account
import ./sign_in { SignInAgain }

// Goes around every screen.
pub view Layout(children: view()) {
  <title>"Alone Then Together"</title>
  if Server.session_ended { <SignInAgain/> }

  // An invisible screen keeps its typing and its scroll position.
  <div class.signed-out={Server.session_ended}>children()</div>
  <dialog.ConfirmDialog/>
  <toasts.ToastList/>
  <tooltips.Tooltips/>

  // The last title wins, and the screen's may be private.
  if Server.session_ended { <title>"Sign in again"</title> }
}

// Goes around the screens that need an account.
pub view Shell(children: view()) in Layout {
  live me = await Server.account.me()

  task live { await Server.follow_changes() }

  <div class="shell">
    <header>
      <Brand/>
      <div class="row end">
        <menus.Menu aria-label="Your account" class="ghost">
          view label() {
            <Avatar name={@me.name}/>
            <span class="wide-only">{@me.name}</span>
            <Icon name={icons.chevron_down}/>
          }
          if @me.is_admin { <menus.MenuLink href="/people">"People"</menus.MenuLink> }
          <menus.MenuLink href="/account">"Password"</menus.MenuLink>
          <menus.MenuItem on.click={Server.sign_out("/")}>"Sign out"</menus.MenuItem>
        </menus.Menu>
      </div>
    </header>
    <main class="flow">children()</main>
  </div>
}

// Goes around the screens for someone who can't sign in.
pub view VisitorLayout(children: view()) in Layout {
  <main class="flow narrow"><Brand/> children()</main>
}

pub view Brand() {
  <a class="brand" href="/">
    <svg viewBox="0 0 46 24" aria-hidden="true">
      <circle class="alone" cx="6" cy="12" r="5.5"/>
      <circle class="together" cx="29" cy="6" r="5.5"/>
      <circle class="together" cx="22.5" cy="17.5" r="5.5"/>
      <circle class="together" cx="35.5" cy="17.5" r="5.5"/>
    </svg>
    "Alone Then Together"
  </a>
}

// An input and its label. If what's typed is refused, Stet puts the reason after the label, inside
// the div.
pub view Field(label: Str, ...input) {<div><label>{label} <input .../></label></div>}

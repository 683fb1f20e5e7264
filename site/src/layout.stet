// What the screens share.
import avatar { Avatar }
import icons { Icon }
import router
import widgets/dialog
import widgets/toasts
import ../../src/account
import ./sign_in { SignInAgain }

// Goes around every screen, including the sign-in form.
pub view Layout(children: view()) {
  <title>"Where the Parcels Pool"</title>
  if Server.session_ended { <SignInAgain/> }

  // An invisible screen keeps its typing and its scroll position.
  <div class.signed-out={Server.session_ended}>children()</div>
  <dialog.ConfirmDialog/>
  <toasts.ToastList class="toasts"/>

  // The last title wins, and the screen's may be private.
  if Server.session_ended { <title>"Sign in again"</title> }
}

// Goes around the screens that need no account.
pub view Plain(children: view()) in Layout { <main class="flow narrow">children()</main> }

// Goes around the screens for people who are signed in.
pub view Shell(children: view()) in Layout {
  live me = await Server.account.me()

  task live { await Server.follow_changes() }

  <div class="shell">
    <header>
      <a class="brand" href="/"><Icon name={icons.package}/>"Parcel Pool"</a>
      <nav>
        <NavLink to="" icon={icons.chart_area}>"Board"</NavLink>
        if @me.stage_id is not none or not @me.is_supervisor {
          <NavLink to="report" icon={icons.clipboard_pen}>"Report"</NavLink>
        }
        <NavLink to="shifts" icon={icons.calendar_clock}>"Shifts"</NavLink>
        if @me.is_supervisor {
          <NavLink to="removals" icon={icons.package_minus}>"Removals"</NavLink>
          <NavLink to="people" icon={icons.users}>"Team"</NavLink>
          <NavLink to="setup" icon={icons.settings}>"Setup"</NavLink>
        }
      </nav>
      <div class="row">
        <a class="my-account" href="/account" aria-label="Your account">
          <Avatar name={@me.name}/>
          <span class="wide-only">{@me.name}</span>
        </a>
        <button class="ghost small" on.click={Server.sign_out("/")}>"Sign out"</button>
      </div>
    </header>
    <main class="flow">children()</main>
  </div>
}

// `to` is the first segment of the path.
view NavLink(to: Str, icon: icons.Drawing, children: view()) {
  live is_current = (router.segments().first() else "") == to

  // An empty hole would leave the link with no address.
  <a href={if to.is_empty() { "/" } else { "/{to}" }} aria-current={if @is_current { "page" }}>
    <Icon name={icon}/>children()
  </a>
}

// An input and its label. If what's typed is refused, Stet puts the reason after the label, inside
// the div.
pub view Field(label: Str, ...input) {<div><label>{label} <input .../></label></div>}

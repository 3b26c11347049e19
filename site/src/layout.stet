// What the screens share.
import avatar { Avatar }
import icons { Icon }
import router
import widgets/dialog
import widgets/menus
import widgets/toasts
import widgets/tooltips
import ../../src/account
import ../../src/call_list
import ./sign_in { SignInAgain }

// Goes around every screen, including the sign-in form.
pub view Layout(children: view()) {
  <title>"Loaner Book"</title>
  if Server.session_ended { <SignInAgain/> }

  // An invisible screen keeps its typing and its scroll position.
  <div class.signed-out={Server.session_ended}>
    children()
    <dialog.ConfirmDialog/>
    <toasts.ToastList/>
    <tooltips.Tooltips/>
  </div>

  // The last title wins, and the screen's may be private.
  if Server.session_ended { <title>"Sign in again"</title> }
}

// Goes around the screens that a visitor may see.
pub view Lobby(children: view()) in Layout { <Doorway>children()</Doorway> }

pub view Doorway(children: view()) {
  <main class="flow narrow doorway">
    <p class="wordmark"><Icon name={icons.car_front}/>"Loaner Book"</p>
    children()
  </main>
}

// Goes around the screens that need an account.
pub view Shell(children: view()) in Layout {
  live me = await Server.account.me()
  live my_calls = await Server.call_list.mine()
  live to_call = @my_calls.calls.count(call => not call.is_told) + @my_calls.standbys.size

  task live { await Server.follow_changes() }

  // A car becomes overdue at midnight, when nobody has changed anything.
  task follow_the_date {
    loop {
      await sleep(1m)
      Server.refresh()
    }
  }

  <div class="shell">
    <header>
      <a class="brand" href="/"><Icon name={icons.car_front}/>"Loaner Book"</a>
      <nav>
        <NavLink href="/"><Icon name={icons.calendar_range}/>"Board"</NavLink>
        <NavLink href="/today"><Icon name={icons.key_round}/>"Today"</NavLink>
        <NavLink href="/calls">
          <Icon name={icons.phone}/>
          "Calls"
          if @to_call > 0 { <span class="count">"{@to_call}"</span> }
        </NavLink>
        <NavLink href="/reservations"><Icon name={icons.book_open}/>"Reservations"</NavLink>
        <NavLink href="/standbys"><Icon name={icons.hourglass}/>"Standby"</NavLink>
        <NavLink href="/fleet"><Icon name={icons.car}/>"Fleet"</NavLink>
      </nav>
      <div class="row">
        <a class="button primary" href="/reserve" aria-label="New reservation">
          <Icon name={icons.plus}/>
          <span class="wide-only">"New reservation"</span>
        </a>
        <AccountMenu me={@me}/>
      </div>
    </header>
    <main class="flow">children()</main>
  </div>
}

// A link is current on its own screen, and on those below it.
view NavLink(href: Href, children: view()) {
  live section: Text = "/{router.segments().first() else ""}"

  <a href={href} aria-current={if @section == Text("{href}") { "page" }}>
    children()
  </a>
}

view AccountMenu(me: account.Me) {
  <menus.Menu class="ghost" aria-label="Account menu">
    view label() {
      <Avatar name={me.name}/>
      <span class="wide-only">{me.name}</span>
    }
    <menus.MenuLink href="/account">"Your account"</menus.MenuLink>
    if me.is_manager {
      <menus.MenuLink href="/people">"Team"</menus.MenuLink>
      <menus.MenuLink href="/settings">"Settings"</menus.MenuLink>
    }
    <menus.MenuItem on.click={Server.sign_out("/")}>"Sign out"</menus.MenuItem>
  </menus.Menu>
}

// An input and its label. If what's typed is refused, Stet puts the reason after the label, inside
// the div.
pub view Field(label: Str, ...input) {<div><label>{label} <input .../></label></div>}

// A dialog for one form. A click outside it does nothing, so typing isn't lost by accident.
pub view FormDialog(title: Str, on.close, children: view()) {
  <dialog.AlertDialog class="form-dialog" aria-label={title} on.close={on.close()}>
    <h2>{title}</h2>
    children()
  </dialog.AlertDialog>
}

pub view FormButtons(submit: Str, close: Str = "Close", on.close, children: view() = view() {}) {
  <footer>
    <button type="button" on.click={on.close()}>{close}</button>
    <button class="primary">{submit}</button>
    children()
  </footer>
}

// The frames that go around the screens.
import avatar { Avatar }
import icons { Icon }
import router
import widgets/dialog
import widgets/toasts
import widgets/tooltips
import ../../src/account
import ../../src/offers
import ./sign_in { SignInAgain }

// Goes around every screen.
pub view Layout(children: view()) {
  <title>"Who Has It Now"</title>
  if Server.session_ended { <SignInAgain/> }

  // An invisible screen keeps its typing and its scroll position.
  <div class.signed-out={Server.session_ended}>children()</div>

  // The last title wins, and the screen's may be private.
  if Server.session_ended { <title>"Sign in again"</title> }
}

// Goes around the forms that a visitor can reach.
pub view Narrow(children: view()) in Layout { <main class="flow narrow">children()</main> }

// Goes around the screens that need an account.
pub view Shell(children: view()) in Layout {
  live me = await Server.account.me()
  live waiting = await Server.offers.waiting()

  // Keeps every screen up to date with what colleagues do.
  task live { await Server.follow_changes() }

  <div class="shell side">
    <header>
      <a class="brand" href="/">
        <span class="logo"><Icon name={icons.arrow_left_right}/></span>
        "Who Has It Now"
      </a>
      <nav>
        <NavLink to="/" icon={icons.backpack} label="My equipment" waiting={@waiting.for_me}/>
        if @me.is_manager {
          <NavLink to="/register" icon={icons.laptop} label="Register"/>
          <NavLink
            to="/handovers"
            icon={icons.handshake}
            label="Handovers"
            waiting={@waiting.for_office}
          />
          <NavLink to="/leavers" icon={icons.door_open} label="Leavers"/>
          <NavLink to="/people" icon={icons.users} label="People"/>
        }
      </nav>
      <div class="row signed-in">
        <a href="/account" aria-label="Your account">
          <Avatar name={@me.name}/>
          <span class="wide-only">{@me.name}</span>
        </a>
        <button
          class="ghost icon"
          aria-label="Sign out"
          data-tip="Sign out"
          on.click={Server.sign_out("/")}
        >
          <Icon name={icons.log_out}/>
        </button>
      </div>
    </header>
    <main class="flow">children()</main>
  </div>
  <dialog.ConfirmDialog/>
  <toasts.ToastList/>
  <tooltips.Tooltips/>
}

// `waiting` is how many things in that section need this person's attention.
view NavLink(to: Href, icon: icons.Drawing, label: Str, waiting: Int = 0) {
  live is_current = to.text() == "/{router.segments().first() else ""}"

  <a href={to} aria-current={if @is_current { "page" }}>
    <Icon name={icon}/>
    {label}
    if waiting > 0 { <span class="count">"{waiting}"</span> }
  </a>
}

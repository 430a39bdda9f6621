// The page. Each screen is a view with an address, in one of the files that's imported here.
import calls { CallError }
import site
import ./layout { Layout }
import ./account_screen
import ./register_screen
import ./handovers_screen
import ./item_screen
import ./leavers_screen
import ./my_equipment_screen
import ./people_screen
import ./person_screen
import ./reset_screens
import ./sign_in { Welcome }

const config = site.Config {}

// This takes a screen's place if there's no such address, or if a query that the screen awaits is
// refused.
view ErrorPage(error: CallError) at else in Layout {
  // If a session has just ended, the layout is already offering a sign-in.
  if error.kind is :signed_out and not Server.session_ended {
    <Welcome/>
  } else {
    <main class="flow narrow">
      <h1>{error.message}</h1>
      <div class="row">
        <a class="button primary" href="/">"Go to my equipment"</a>
        <button on.click={Server.sign_out("/")}>"Sign out"</button>
      </div>
    </main>
  }
}

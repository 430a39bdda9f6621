// Every item that the company owns.
import ../../src/items
import ./layout { Layout }

view RegisterScreen() at "/" in Layout {
  live listed = await Server.items.list()

  <h1>"Register"</h1>
  <button on.click={Server.sign_out("/")}>"Sign out"</button>
  <ul class="list">
    for item in @listed { <li>{item.details.name}</li> }
  </ul>
}

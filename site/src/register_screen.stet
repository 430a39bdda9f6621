// Every item that the company owns.
import ../../src/items
import ./layout { Shell }

view RegisterScreen() at "/register" in Shell {
  live listed = await Server.items.list()

  <h1>"Register"</h1>
  <ul class="list">
    for item in @listed { <li>{item.details.name}</li> }
  </ul>
}

// The first screen, which has everything that's in the cupboard.
import ../../src/items
import ./layout { Layout }

view ChartScreen() at "/" in Layout {
  live listed = await Server.items.list()

  <button on.click={Server.sign_out("/")}>"Sign out"</button>
  <ul class="list">
    for i, item in @listed key i { <li>{item}</li> }
  </ul>
}

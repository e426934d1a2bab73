// The first screen, which has everything that's in the cupboard.
import ../../src/items
import ./layout { Paper }

view ChartScreen() at "/" in Paper {
  live listed = await Server.items.list()

  <ul class="list">
    for i, item in @listed key i { <li>{item}</li> }
  </ul>
}

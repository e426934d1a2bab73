// The first screen, which has everything that's in the cupboard.
import ../../src/chart
import ./layout { Paper }

view ChartScreen() at "/" in Paper {
  live listed = await Server.chart.lines()

  <ul class="list">
    for i, item in @listed key i { <li>{item.title}</li> }
  </ul>
}

// The steward sees what the next draw would take, and runs it.
import calls
import locale
import router
import widgets/dialog
import ../../src/chart { Line }
import ../../src/draws
import ../../src/seasons { Dateline }
import ./marks { ItemList }

pub view DrawPanel(dateline: Dateline, lines: [Line]) {
  live number = dateline.next_draw
  live decision = calls.deciding_on(@number)
  live is_early = dateline.draw_day is some(day) and dateline.today < day
  live free = lines.filter(line => line.status is :free)
  live going = @free.filter(line => line.entrant_count > 0)

  fn run() {
    detail = "Every free item with an entrant gets a winner, and nobody can redraw it. Anything that's claimed before then is held over."
    if await dialog.confirm("Run draw No. {@number}?", detail: detail, accept: "Draw now") {
      await Server.draws.run(@decision.seen)
      router.push("/results")
    }
  }

  <div class="notice">
    <p>
      <b>"Draw No. {@number}. "</b>
      if @going.is_empty() {
        "No free item has an entrant yet."
      } else {
        "{@going.size.with_noun("item is", "items are")} ready to be drawn."
      }
      if dateline.draw_day is some(day) and @is_early {
        " You've announced it for {locale.date(day)}, so it has to wait."
      }
    </p>
    <button class="primary" disabled={@going.is_empty() or @is_early} on.click={await run()}>
      "Run the draw"
    </button>
  </div>
  <div class="briefs">
    <ItemList heading="Going into the draw" lines={@going}/>
    <ItemList heading="On hold for a claim" lines={lines.filter(line => line.status is :on_hold)}/>
    <ItemList
      heading="Staying, with no takers"
      lines={@free.filter(line => line.entrant_count == 0)}
    />
  </div>
}

// The front page, which charts everything that's in the cupboard.
import locale
import extra/data_table { Column, column }
import ../../src/account
import ../../src/chart { Line }
import ../../src/results
import ../../src/seasons { Dateline }
import ./answers { AnswerButtons, ClaimDialog }
import ./layout { Pages, Paper }
import ./marks { DaysBar, Dots, ItemList, ItemName, Key }
import ./welcome { HouseRules }

view ChartScreen() at "/" in Paper {
  live me = await Server.account.me()
  live lines = await Server.chart.lines()
  live latest = await Server.results.report(none)
  live dateline = await Server.seasons.dateline()
  var claiming: Line? = none

  <div class="spread">
    <div class="stack">
      <Headline lines={@lines} dateline={@dateline}/>
      if not @lines.is_empty() {
        <Chart lines={@lines} on.claiming={@claiming = value}/>
      } else if @me.role is :steward {
        <p><a class="button primary" href="/desk?job=listing">"List an item"</a></p>
      }
    </div>
    <aside>
      <HouseRules/>
      <ItemList heading="Latest winners" lines={@latest?.won else []} names_winners={true}/>
    </aside>
  </div>
  if @claiming is some(line) { <ClaimDialog line={line} on.close={@claiming = none}/> }
}

view Headline(lines: [Line], dateline: Dateline) {
  live entry_count = lines.sum(line => line.entrant_count)

  <hgroup>
    <p class="kicker">{announcement_in_words(dateline)}</p>
    if lines.max_by(line => line.days_unclaimed) is some(oldest) {
      <h1>
        "{lines.size.with_noun("item", "items")} in the cupboard, {@entry_count.with_noun("entry", "entries")} in the hat"
      </h1>
      <p>
        if lines.max_by(line => (line.entrant_count, -line.number)) is some(favorite)
            and @entry_count > 0 {
          "Most wanted: {favorite.title}. "
        }
        "Longest wait: {oldest.title}, at {oldest.days_unclaimed.with_noun("day", "days")}."
      </p>
    } else {
      <h1>"The cupboard is bare"</h1>
      <p>"Whatever the steward lists next will be charted here."</p>
    }
  </hgroup>
}

fn announcement_in_words(dateline: Dateline) -> Text {
  day = dateline.draw_day else return "No day has been set for the next draw"
  if day > dateline.today { return "Next draw: {locale.date(day, :full)}" }
  if day == dateline.today { return "The draw is today" }
  "The draw was due on {locale.date(day, :month_and_day)}, and may be run at any time"
}

fn columns_for(lines: [Line]) -> List<Column> {
  var columns: List<Column> = [
    column("number", "Item", cell_class: "wrap", also_shows: ["label", "title", "place"]),
    column("days_unclaimed", "Days unclaimed", searchable: false),
    column("entrant_count", "Entrants", searchable: false),
  ]

  // A steward has no answers to give.
  if lines.any(line => line.may_enter or line.has_entered or line.own_claim is not none) {
    columns.push(column("answer", "Your answer", has_data: false))
  }

  columns
}

view Chart(lines: List<Line>, on.claiming: Line) {
  live columns = columns_for(lines)
  live table = data_table.table(lines, line => "{line.number}", @columns, default_sort: "number")
  live scale = marks.scale_for(lines)

  <data_table.Search table={@table} label="Lost something?"/>
  <data_table.Table table={@table} label="The cupboard" class="chart">
    view cell(line, field) {
      match field {
        "number" => <ItemName line={line}/>
        "days_unclaimed" => <DaysBar days={line.days_unclaimed} scale={@scale}/>
        "entrant_count" => <Dots dots={line.dots}/>
        else => <AnswerButtons line={line} on.claiming={on.claiming(line)}/>
      }
    }
  </data_table.Table>
  <Pages table={@table}/>
  <Key/>
}

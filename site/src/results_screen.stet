// The chart of one draw, with links to the others.
import locale
import extra/data_table { column }
import ../../src/chart { Line }
import ../../src/results { Edition, Report }
import ./layout { Pages, Paper }
import ./marks { DaysBar, Dots, ItemList, ItemName, Key }

view ResultsScreen(draw: Int? = none) at "/results" in Paper {
  live report = await Server.results.report(draw)
  live editions = await Server.results.editions()
  live reunited = await Server.results.reunited()

  <title>"Results"</title>
  <div class="spread">
    <div class="stack">
      if @report is some(report) {
        <Headline report={report}/>
        <ResultsChart lines={report.won} key={report.edition.number}/>
      } else {
        <hgroup>
          <h1>"No draw has been run yet"</h1>
          <p>"The winners will be printed here as soon as the steward runs one."</p>
        </hgroup>
      }
    </div>
    <aside>
      <ItemList heading="Held over from this draw" lines={@report?.held_over else []}/>
      <ItemList heading="Back with their owners" lines={@reunited}/>
      if not @editions.is_empty() { <Archive editions={@editions}/> }
    </aside>
  </div>
}

view Headline(report: Report) {
  live edition = report.edition
  live first_wins =
    report.won.count(line => line.dots.any(dot => dot.is_winner and not dot.had_won))

  <hgroup>
    <p class="kicker">
      "Draw No. {@edition.number} · {@edition.season} · {locale.date(@edition.day, :long)}"
    </p>
    if report.won.first() is some(top) { <h1>"{top.title} goes to {marks.winner_of(top)}"</h1> }
    <p>
      "{@edition.run_by} drew {report.won.size.with_noun("item", "items")}. "
      "{@first_wins.with_noun("member", "members")} had a first win of the season."
    </p>
  </hgroup>
}

// The lines stay in the order that they were drawn, since that explains who was favored.
view ResultsChart(lines: List<Line>) {
  live columns = [
    column("title", "Item, in the order drawn", sortable: false, cell_class: "wrap"),
    column("days", "Days unclaimed", has_data: false),
    column("entrants", "Entrants", has_data: false),
    column("winner", "Winner", cell_class: "wrap", has_data: false),
  ]
  live table = data_table.table(lines, line => "{line.number}", @columns)
  live scale = marks.scale_for(lines)

  <data_table.Table table={@table} label="Results" class="chart">
    view cell(line, field) {
      match field {
        "title" => <ItemName line={line}/>
        "days" => <DaysBar days={line.days_unclaimed} scale={@scale}/>
        "entrants" => <Dots dots={line.dots}/>
        else => <b
          class="person winners-name"
          class.is-me={line.dots.any(dot => dot.is_winner and dot.is_me)}
        >
          {marks.winner_of(line)}
        </b>
      }
    }
  </data_table.Table>
  <Pages table={@table}/>
  <Key has_winners={true}/>
}

view Archive(editions: [Edition]) {
  <section>
    <h2>"Every draw"</h2>
    <ul class="agate">
      for edition in editions {
        <li>
          <a href="/results?draw={edition.number}">"No. {edition.number}, {edition.season}"</a>
          <small>{locale.date(edition.day)}</small>
        </li>
      }
    </ul>
  </section>
}

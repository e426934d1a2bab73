// One item, with its entrants by name. The steward also gets its listing to edit.
import locale
import ../../src/account
import ../../src/chart { Dot, Line }
import ../../src/items
import ./answers { AnswerButtons, ClaimDialog }
import ./kinds
import ./layout { Paper }
import ./listing_forms { ListingEditor }
import ./marks { Mark }

view ItemScreen(number: Int) at "/items/{number}" in Paper {
  live me = await Server.account.me()
  live line = await Server.chart.line(number)
  live is_in_cupboard = @line.status is :free | :on_hold
  var is_claiming = false

  <title>{@line.title}</title>
  <div class="spread">
    <div class="stack">
      <hgroup>
        <p class="kicker">"No. {number} · {kinds.label(@line.kind)}"</p>
        <h1>{@line.title}</h1>
        <p>{standing(@line)}</p>
      </hgroup>
      if @line.is_waiting {
        <div class="callout"><p><b>{marks.wait_in_words(@line)}</b></p></div>
      }
      <dl class="facts">
        <div><dt>"Days unclaimed"</dt><dd>"{@line.days_unclaimed}"</dd></div>
        <div><dt>"Found on"</dt><dd>{locale.date(@line.found_on)}</dd></div>
        <div><dt>"Where"</dt><dd>{@line.place}</dd></div>
        if @line.status is :won and @line.notice_day is some(day) {
          <div><dt>"Notice given on"</dt><dd>{locale.date(day)}</dd></div>
        }
      </dl>
      if @is_in_cupboard {
        <AnswerButtons line={@line} on.claiming={@is_claiming = true}/>
      }
      if @is_in_cupboard and @me.role is :steward {
        <Editor number={number} is_waiting={@line.is_waiting}/>
      }
    </div>
    <aside><Entrants dots={@line.dots}/></aside>
  </div>
  if @is_claiming {
    <ClaimDialog line={@line} on.close={@is_claiming = false}/>
  }
}

fn standing(line: Line) -> Text {
  match line.status {
    :free if line.is_waiting => "Waiting for its owner. Members may enter for it meanwhile."
    :free => "Up for the next draw, unless its owner claims it first."
    :on_hold => "On hold. It stays out of the draw until the steward has decided whose it is."
    :won => "Won by {marks.winner_of(line)}."
    :returned => "Returned to its owner."
    :removed => "Taken off the chart by the steward."
  }
}

view Editor(number: Int, is_waiting: Bool) {
  live listing = Server.items.as_listed(number)

  if @listing is some(listing) {
    <ListingEditor number={number} listing={listing} is_waiting={is_waiting}/>
  }
}

view Entrants(dots: [Dot]) {
  <section>
    <h2>"Entrants"</h2>
    if dots.is_empty() { <p>"Nobody has entered."</p> }
    <ul class="agate">
      for i, dot in dots key i {
        <li>
          <span class="margin"><Mark dot={dot}/></span>
          <span>{dot.name}</span>
          if dot.is_winner { <b>"Winner"</b> } else if dot.had_won { <small>"Won already"</small> }
        </li>
      }
    </ul>
  </section>
}

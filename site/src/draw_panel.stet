// The steward sees what the next draw would take, and runs it.
import calls
import locale
import router
import widgets/dialog
import ../../share/waiting
import ../../src/chart { Line }
import ../../src/draws
import ../../src/notice_mail { Unsent }
import ../../src/seasons { Dateline }
import ./addresses { Addresses }
import ./marks { ItemList }

pub view DrawPanel(dateline: Dateline, lines: [Line], unsent: [Unsent], addresses: Addresses) {
  live number = dateline.next_draw
  live decision = calls.deciding_on(@number)
  live is_early = dateline.draw_day is some(day) and dateline.today < day
  live waited = lines.filter(line => not line.is_waiting)
  live free = @waited.filter(line => line.status is :free)
  live going = @free.filter(line => line.entrant_count > 0)

  fn run() {
    is_warned = not unsent.is_empty()
    warning: Text = if is_warned { "{unsent_in_words(unsent)} " } else { "" }
    detail: Text = "{warning}Every free item with an entrant gets a winner if its wait is over, and nobody can redraw it. Anything that's claimed before then is held over."
    if await dialog.confirm("Run draw No. {@number}?", detail: detail, accept: "Draw now") {
      await Server.draws.run(@decision.seen, was_warned: is_warned)
      router.push("/results")
    }
  }

  <div class="callout">
    <p>
      <b>"Draw No. {@number}. "</b>
      if @going.is_empty() {
        {why_nothing_is_ready(lines)}
      } else {
        "{@going.size.with_noun("item is", "items are")} ready to be drawn."
      }
      if dateline.draw_day is some(day) and @is_early {
        " You've announced it for {locale.date(day)}, so it has to wait."
      }
    </p>
    <button class="primary" disabled={@going.is_empty() or @is_early} on.click={await run()}>
      "Run the draw"
    </button>
  </div>
  <UnsentList unsent={unsent} addresses={addresses}/>
  <div class="briefs">
    <ItemList heading="Going into the draw" lines={@going}/>
    <WaitingList lines={lines.filter(line => line.is_waiting)}/>
    <ItemList
      heading="On hold for a claim"
      lines={@waited.filter(line => line.status is :on_hold)}
    />
    <ItemList
      heading="Staying, with no takers"
      lines={@free.filter(line => line.entrant_count == 0)}
    />
  </div>
}

fn why_nothing_is_ready(lines: [Line]) -> Text {
  wanted = lines.filter(line => line.status is :free and line.entrant_count > 0)
  match waiting.obstacle(wanted.map(line => line.notice_day)) {
    :no_entrants => "No free item has an entrant yet."
    :no_notice => "The free items with entrants need notice first."
    :waiting_until(day) =>
      "The first free item with an entrant will be ready on {locale.date(day)}."
  }
}

fn unsent_in_words(unsent: [Unsent]) -> Text {
  "Notice hasn't been mailed to {unsent.size.with_noun("person", "people")} yet, so an owner may not have heard."
}

view UnsentList(unsent: [Unsent], addresses: Addresses) {
  live listed =
    unsent.map(it => (addresses.get(it.member_id) else "A new member", it)).sorted_by(it => it.0)

  if unsent.is_empty() { return }

  <div class="unsent alert warning" role="alert">
    <p>
      <b>"{unsent_in_words(unsent)} "</b>
      "The server keeps trying. If an address is dead, disable its account under People."
    </p>
    <ul class="agate">
      for (address, person) in @listed key person.member_id {
        <li>
          <span>{address}</span>
          <small>"Notice of {locale.date(person.earliest_day)}"</small>
        </li>
      }
    </ul>
  </div>
}

view WaitingList(lines: [Line]) {
  if lines.is_empty() { return }

  <section>
    <h2>"Waiting for their owners"</h2>
    <ul class="agate">
      for line in lines {
        <li>
          <span>
            <a href="/items/{line.number}">{line.title}</a>
            <small class="wait">
              {marks.wait_in_words(line)}
              if line.status is :on_hold { " · On hold" }
            </small>
          </span>
          <small>"No. {line.number}"</small>
        </li>
      }
    </ul>
  </section>
}

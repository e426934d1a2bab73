// A member's own card: what they have to collect, what they've claimed and what they've entered.
import widgets/dialog
import ../../src/chart
import ../../src/claims { OwnClaim }
import ../../src/handovers
import ../../src/state { ClaimStatus }
import ./layout { Paper }
import ./marks { ItemList }

view CardScreen() at "/card" in Paper {
  live parcels = await Server.handovers.mine()
  live own_claims = await Server.claims.mine()
  live lines = await Server.chart.lines()
  live entered = @lines.filter(line => line.has_entered)

  <title>"Your card"</title>
  <div class="spread">
    <div class="stack">
      <h1>"Your card"</h1>
      for parcel in @parcels {
        <div class="callout">
          <p>
            <b>"{if parcel.is_prize { "You've won" } else { "Yours again" }}: {parcel.title}. "</b>
            "Ask the steward for No. {parcel.number}."
          </p>
        </div>
      }
      <h2>"Your claims"</h2>
      if @own_claims.is_empty() {
        <p class="empty">"If you spot something of yours on the chart, press “That's mine”."</p>
      }
      <ul class="list ledger">
        for own in @own_claims { <ClaimRow own={own}/> }
      </ul>
    </div>
    <aside>
      <ItemList heading="Your entries" lines={@entered}/>
      if @entered.is_empty() {
        <section><h2>"Your entries"</h2><p>"You aren't in the hat for anything."</p></section>
      }
    </aside>
  </div>
}

table news(status: ClaimStatus) -> Str {
  :open      => "Waiting for the steward. Until she decides, it can't be drawn."
  :upheld    => "The steward agrees that it's yours."
  :rejected  => "The steward didn't accept this claim. Speak to her if you're sure."
  :withdrawn => "You withdrew this claim."
}

view ClaimRow(own: OwnClaim) {
  fn withdraw() {
    question: Text = "Withdraw your claim on “{own.title}”?"
    detail = "You can't claim this item again, and it may be won in the next draw."
    if await dialog.confirm(
      question,
      detail: detail,
      accept: "Withdraw it",
      decline: "Keep my claim",
      is_destructive: true,
    ) {
      await Server.claims.withdraw(own.number)
    }
  }

  <li>
    <div>
      <b><a href="/items/{own.number}">{own.title}</a></b>
      <q>{own.description}</q>
      <small>{news(own.status)}</small>
    </div>
    if own.status is :open {
      <button
        class="small outlined"
        aria-label="Withdraw your claim on {own.title}"
        on.click={await withdraw()}
      >
        "Withdraw"
      </button>
    }
  </li>
}

// The steward reads each claim beside the detail that she kept back, and decides it.
import calls
import icons { Icon }
import widgets/dialog
import widgets/relative_time { RelativeTime }
import widgets/toasts
import ../../src/decisions { Case, Statement }
import ./addresses { Addresses, NameAndAddress }
import ./kinds

pub fn open_claims(case: Case) -> Int { case.statements.count(made => made.status is :open) }

pub view ClaimsPanel(cases: [Case], addresses: Addresses) {
  live settled = cases.filter(case => open_claims(case) == 0)

  <div class="cases">
    if @settled.size == cases.size { <p class="empty">"No claims are waiting for you."</p> }
    for case in cases if open_claims(case) > 0 { <CaseFile case={case} addresses={addresses}/> }
    if not @settled.is_empty() {
      <details>
        <summary>"Claimed, and back in the draw ({@settled.size})"</summary>
        <div class="cases">
          for case in @settled { <CaseFile case={case} addresses={addresses}/> }
        </div>
      </details>
    }
  </div>
}

view CaseFile(case: Case, addresses: Addresses) {
  <article>
    <h2>
      <Icon name={kinds.picture(case.kind)}/>
      <a href="/items/{case.number}">{case.title}</a>
      <small>"No. {case.number}"</small>
    </h2>
    <div class="hidden-detail">
      <p class="kicker">"You kept back"</p>
      <blockquote>{case.hidden_detail}</blockquote>
    </div>
    <div class="statements">
      for statement in case.statements {
        address = addresses.get(statement.claimant_id)
        <div>
          <p class="kicker">
            <NameAndAddress name={statement.claimant} address={address}/>
            " says"
            <RelativeTime at={statement.made_at} is_past={true} class="when"/>
          </p>
          <blockquote>{statement.description}</blockquote>
          if statement.has_been_steward {
            <p class="caution">"Has been a steward, and may have seen the detail"</p>
          }
          <Verdict case={case} statement={statement} address={address}/>
        </div>
      }
    </div>
  </article>
}

view Verdict(case: Case, statement: Statement, address: Text?) {
  live decision = calls.deciding_on(case)
  live whose: Text = "{statement.claimant}'s claim on {case.title}"

  fn uphold() {
    question: Text = "Return “{case.title}” to {statement.claimant}?"
    var detail = "It leaves the draw for good, and any other claim on it is rejected."
    if address is some(email) { detail = "Their address is {email}. {detail}" }
    if await dialog.confirm(question, detail: detail, accept: "Yes, it's theirs") {
      await Server.decisions.uphold(@decision.seen, statement.claimant_id)
      toasts.show("It's ready to hand over.", kind: :success)
    }
  }

  fn reject() {
    await Server.decisions.reject(@decision.seen, statement.claimant_id)
    toasts.show("The claim is rejected. The item's entries stand.")
  }

  <div class="row">
    match statement.status {
      :open => {
        <button class="small outlined" aria-label="Return it: {@whose}" on.click={await uphold()}>
          "Return it"
        </button>
        <button class="small ghost" aria-label="Reject {@whose}" on.click={await reject()}>
          if open_claims(case) == 1 { "Reject, and put it back" } else { "Reject" }
        </button>
      }
      :rejected | :withdrawn => {
        <span class="aside-note">
          if statement.status is :rejected { "Rejected" } else { "Withdrawn" }
        </span>
        <button
          class="small ghost"
          aria-label="Reopen {@whose}"
          on.click={await Server.decisions.reopen(@decision.seen, statement.claimant_id)}
        >
          "Reopen"
        </button>
      }
      :upheld => <span class="aside-note">"Upheld"</span>
    }
  </div>
}

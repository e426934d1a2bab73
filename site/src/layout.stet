// What the screens share.
import fields
import locale
import router
import extra/data_table
import widgets/dialog
import widgets/toasts
import widgets/tooltips
import ../../src/account
import ../../src/claims
import ../../src/decisions
import ../../src/handovers
import ../../src/people
import ../../src/seasons
import ./sign_in { SignInAgain }

// Goes around every screen.
pub view Layout(children: view()) {
  <title>"The Unclaimed Property Draw"</title>
  if Server.session_ended { <SignInAgain/> }

  // An invisible screen keeps its typing and its scroll position.
  <div class="sheet-of-news" class.signed-out={Server.session_ended}>
    <header class="masthead">
      <p>"The rowing club's record of things left behind"</p>
      <a href="/">"The Unclaimed Property Draw"</a>
    </header>
    children()
  </div>

  // The last title wins, and the screen's may be private.
  if Server.session_ended { <title>"Sign in again"</title> }
}

// Goes around the screens that a visitor can see.
pub view Doorstep(children: view()) in Layout {
  <main class="page doorstep">children()</main>
}

// Goes around the screens that need an account.
pub view Paper(children: view()) in Layout {
  live me = await Server.account.me()

  // Shows what the rest of the club has done meanwhile.
  task live { await Server.follow_changes() }

  <div class="folio">
    <nav aria-label="Sections">
      <a href="/" aria-current={current_if("")}>"The chart"</a>
      <a href="/results" aria-current={current_if("results")}>"Results"</a>
      if @me.role is not :waiting { <CardLink is_steward={@me.role is :steward}/> }
      if @me.role is :steward { <StewardsLinks/> }
    </nav>
    <div class="reader">
      if @me.role is not :waiting { <Dateline/> }
      <a href="/account">{@me.name}</a>
      <button class="link" on.click={Server.sign_out("/")}>"Sign out"</button>
    </div>
  </div>
  <main class="page">children()</main>
  <dialog.ConfirmDialog/>
  <toasts.ToastList/>
  <tooltips.Tooltips/>
}

view Dateline() {
  live dateline = Server.seasons.dateline()

  if @dateline is some(dateline) {
    <span class="dateline aside-note wide-only">
      "{dateline.season} · {locale.date(dateline.today, :full)}"
    </span>
  }
}

// A steward has no use for a card, unless something is left from her time as a member.
view CardLink(is_steward: Bool) {
  live parcels = Server.handovers.mine()
  live own_claims = Server.claims.mine()
  live to_collect = @parcels?.size else 0

  if not is_steward or @to_collect > 0 or @own_claims?.is_empty() == false {
    <a href="/card" aria-current={current_if("card")}>"Your card" <Tally count={@to_collect}/></a>
  }
}

view StewardsLinks() {
  live open_claims = Server.decisions.open_count()
  live everyone = Server.people.list()
  live waiting = @everyone?.count(person => person.role is :waiting and not person.is_disabled)

  <a href="/desk" aria-current={current_if("desk")}>"Desk" <Tally count={@open_claims else 0}/></a>
  <a href="/people" aria-current={current_if("people")}>
    "People" <Tally count={@waiting else 0}/>
  </a>
}

// How many things are waiting behind a link or a tab.
pub view Tally(count: Int) {
  if count > 0 { <span class="tally">"{count}"</span> }
}

fn current_if(section: Str) -> Literal? {
  if (router.segments().first() else "") == section { "page" } else { none }
}

// An input and its label. If what's typed is refused, Stet puts the reason after the label, inside
// the div.
pub view Field(label: Str, ...input) {<div><label>{label} <input .../></label></div>}

const rows_per_page = 25

// A table's buttons for paging, once it has enough rows to need them. The reader may have chosen
// shorter pages while it had more rows, or longer ones that they'll want to undo.
pub view Pages<T: fields.Fields + Owned + Copy>(table: data_table.table<T>) {
  if table.page_count > 1 or table.records.size > rows_per_page {
    <data_table.Footer table={table}/>
  }
}

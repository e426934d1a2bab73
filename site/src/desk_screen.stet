// The steward's desk, with a tab for each part of her job.
import widgets/dialog
import widgets/tabs
import ../../src/chart
import ../../src/decisions
import ../../src/draws
import ../../src/fair_notice
import ../../src/handovers
import ../../src/people
import ../../src/seasons
import ../../src/sample
import ./addresses { Addresses }
import ./claims_panel { ClaimsPanel }
import ./draw_panel { DrawPanel }
import ./handover_panel { HandoverPanel }
import ./layout { Paper, Tally }
import ./listing_forms { NewListingForm }
import ./notice_panel { NoticePanel }
import ./season_panel { SeasonPanel }

table Job  | label: Str {
  claims   | "Claims"
  listing  | "List an item"
  notice   | "Notice"
  draw     | "The draw"
  handover | "Hand over"
  calendar | "Calendar"
}

view DeskScreen(edit job: Job = :claims) at "/desk" in Paper {
  live cases = await Server.decisions.cases()
  live lines = await Server.chart.lines()
  live dateline = await Server.seasons.dateline()
  live is_unmailed = await Server.seasons.is_unmailed()
  live parcels = await Server.handovers.list()
  live needing_notice = await Server.fair_notice.needed()
  live unsent = await Server.draws.unsent_notices()
  live people_to_mail = await Server.fair_notice.people_to_mail()
  live can_load_sample = await Server.sample.can_load()
  live everyone = await Server.people.list()
  live addresses: Addresses = Map.of(@everyone, person => (person.id, person.email))

  <title>"The steward's desk"</title>
  <h1>"The steward's desk"</h1>
  if @can_load_sample { <SampleOffer/> }
  <tabs.Tabs id="jobs" aria-label="Jobs" items={Job.all} selected={@job} on.select={@job = value}>
    view label(tab) {
      {tab.label}
      if tab is :handover {
        <Tally count={@parcels.count(parcel => not parcel.is_collected)}/>
      }
      if tab is :notice { <Tally count={@needing_notice.size}/> }
      if tab is :claims { <Tally count={@cases.sum(claims_panel.open_claims)}/> }
    }
  </tabs.Tabs>
  <tabs.Panel id="jobs">
    match @job {
      :claims => <ClaimsPanel cases={@cases} addresses={@addresses}/>
      :listing => <NewListingForm today={@dateline.today}/>
      :notice => <NoticePanel
        lines={@needing_notice}
        people_to_mail={@people_to_mail}
        today={@dateline.today}
      />
      :draw => <DrawPanel
        dateline={@dateline}
        lines={@lines}
        unsent={@unsent}
        addresses={@addresses}
      />
      :handover => <HandoverPanel parcels={@parcels} addresses={@addresses}/>
      :calendar => <SeasonPanel dateline={@dateline} is_unmailed={@is_unmailed}/>
    }
  </tabs.Panel>
}

view SampleOffer() {
  fn load() {
    detail = "Its invented members can win its items, and their results stay in the record for good. Don't load it on the club's real site."
    if await dialog.confirm("Load the sample?", detail: detail, accept: "Load it") {
      await Server.sample.load()
    }
  }

  <div class="callout">
    <p>
      <b>"Just trying it out? "</b>
      "Fill the cupboard with twelve items, their entrants and three claims."
    </p>
    <button class="outlined" on.click={await load()}>"Load the sample"</button>
  </div>
}

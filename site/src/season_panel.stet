// The steward's calendar: the day of the next draw, and the start of a new season.
import calls
import editing { Draft }
import widgets/dialog
import widgets/toasts
import ../../src/seasons { Announcement, Dateline }
import ../../src/state { SeasonName }
import ./layout { Field }

pub view SeasonPanel(dateline: Dateline, is_unmailed: Bool) {
  <div class="pairs">
    <AnnouncementForm
      announcement={Announcement { day: dateline.draw_day }}
      is_unmailed={is_unmailed}
    />
    <NewSeasonForm dateline={dateline}/>
  </div>
}

view AnnouncementForm(announcement: Announcement, is_unmailed: Bool) {
  var draft = Draft.of(announcement)

  <form
    class="card"
    edits={edit @draft}
    key={1}
    on.submit={
      await Server.seasons.announce(form)
      toasts.show("The front page has been updated.", kind: :success)
    }
  >
    <h2>"Announce the next draw"</h2>
    <p>
      "Members see this day on the front page, and the draw can't be run before it. Leave it blank to draw whenever an item is ready."
    </p>
    <p>
      "Announcing a day, or moving it, mails every member and steward the day and what's going into the draw. Clearing it mails nobody."
    </p>
    <Field label="Day of the draw" type="date" value={edit @draft.day}/>
    if is_unmailed {
      <p class="alert warning" role="alert">
        "Nobody was mailed. The day is on the front page, but this site couldn't send email when it was announced."
      </p>
    }
    <footer><button class="outlined">"Announce it"</button></footer>
  </form>
}

view NewSeasonForm(dateline: Dateline) {
  live decision = calls.deciding_on(dateline.season_number)

  fn begin(name: SeasonName) {
    detail: Text =
      "Wins in “{dateline.season}” will no longer count against anyone. This can't be undone."
    if await dialog.confirm("Begin “{name}”?", detail: detail, accept: "Begin it") {
      await Server.seasons.begin(@decision.seen, name)
    }
  }

  <form class="card" key={dateline.season_number} on.submit={await begin(form)}>
    <h2>"Begin a new season"</h2>
    <p>
      "Everyone starts again with no wins. Whatever is still in the cupboard stays on the chart, with its entries and claims."
    </p>
    <Field label="Name of the season" name="name" required autocomplete="off"/>
    <footer><button class="outlined">"Begin the season"</button></footer>
  </form>
}

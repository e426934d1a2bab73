// Mails a notice to the club. Each mail is saved with the notice, and sent afterward.
import json { Json }
import server/backend { Tx }
import server/jobs
import server/private_rows
import ../share/waiting
import ./club_mail
import ./mail_settings { Mailer }
import ./state { FairNotice, database }

data Letter { member_id: Text, notice_number: Int }

Letter is Json { is_saved = true }

data Letters {}

Letters is jobs.Queue {
  name = "fair_notices"
  Value = Letter
}

pub fn tell_the_club(edit tx: Tx, notice_number: Int) {
  for member_id in club_mail.recipients(tx) {
    Letters {}.add(edit tx, member_id, Letter { member_id, notice_number })
  }
}

// Sends the mail until the server stops. account_mail.stet logs what's wrong with the settings.
pub fn send_all() {
  (mailer, site_url) = (mail_settings.mailer(), mail_settings.site_url()) catch _ { return }
  options = club_mail.keep_trying()
  Letters {}.run_calls(database, :one_peer, job => send(mailer, site_url, job), options: options)
}

fn send(mailer: Mailer, site_url: Href, job: jobs.Job<Letter>) {
  // No mail can quote a hidden detail or a claim.
  claim never uses private_rows.read_as

  notice = database.state().fair_notices.get(job.value.notice_number)
    else panic("notices are never deleted")
  text = wording(notice, link: "{site_url}/")
  club_mail.send(mailer, job.value.member_id, job.idempotency_key, "Is any of this yours?", text)
}

fn wording(notice: FairNotice, link: Href) -> Text {
  lines = notice.items.map(((number, item)) => {
    Text("No. {number}: {item.title} ({item.place}, found on {waiting.in_words(item.found_on)})")
  })

  """
    What follows is in the cupboard, and can be drawn from {waiting.in_words(waiting.first_draw_day(notice.day))}:

    {lines.join("\n")}

    If something is yours, press "That's mine" beside it on the chart before that day.

    {link}

    """
}

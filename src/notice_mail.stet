// Mails a notice to the club, and keeps the list of whom it has yet to reach. Each mail is saved
// with the notice, and sent afterward.
import json { Json }
import time
import server/backend { Tx }
import server/jobs
import server/private_rows
import ../share/waiting
import ./club_mail { Audience }
import ./mail_settings { Mailer }
import ./state { Notice, State, database }
import ./terms

pub data Letter { member_id: Text, notice_number: Int }

pub Letter is Json { is_saved = true }

pub data Letters {}

pub Letters is jobs.Queue {
  name = "fair_notices"  // Unsent mail is saved under this name, so it has to stay.
  Value = Letter
}

pub fn tell_the_club(edit db: State, edit tx: Tx, notice_number: Int) {
  for member_id in club_mail.whole_club(tx) {
    Letters {}.add(edit tx, member_id, Letter { member_id, notice_number })
    db.unsent_notices.insert((member_id, notice_number), ())
  }
}

// The relay has taken the mail, or its member has been disabled.
fn finish(edit db: State, edit _tx: Tx, letter: Letter, _sent: ()) {
  db.unsent_notices.remove((letter.member_id, letter.notice_number))
}

pub data Unsent { key member_id: Text, earliest_day: time.Date }

// Everyone who has a notice still to come.
pub fn unsent(db: State) -> List<Unsent> {
  claim every id: Text {
    result.any(it => it.member_id == id) == terms.awaits_notice(db, id)
  }

  var earliest = Map<Text, time.Date>()
  to_send = db.notices_to_send()
  for done, (id, number) in to_send {
    invariant every member_id, _ in earliest { terms.awaits_notice(db, member_id) }
    invariant every key in to_send[..done] { earliest.has(key.0) }

    prove to_send.has((id, number)) and terms.is_still_to_send(db, id, number)
    day = db.notices.get(number)?.day else panic("notices are never deleted")
    earliest[id] = min(day, earliest.get(id) else day)
  }

  earliest.map((member_id, earliest_day) => Unsent { member_id, earliest_day })
}

// Sends the mail until the server stops.
pub fn send_all(mailer: Mailer) {
  (pace, options) = (Audience.whole_club.pace, Audience.whole_club.options())
  Letters {}.run(database, pace, job => send(mailer, job), finish, options: options)
}

fn send(mailer: Mailer, job: jobs.Job<Letter>) {
  // No mail can quote a hidden detail or a claim.
  claim never uses private_rows.read_as

  notice =
    database.state().notices.get(job.value.notice_number) else panic("notices are never deleted")
  text = wording(notice, link: "{mailer.site_url}/")
  club_mail.send_copy(
    mailer,
    job.value.member_id,
    job.idempotency_key,
    "Is any of this yours?",
    text,
  )
}

fn wording(notice: Notice, link: Href) -> Text {
  lines = notice.items.map(((number, item)) => {
    Text("No. {number}: {item.title} ({item.place}, found on {waiting.in_words(item.found_on)})")
  })

  """
    What follows is in the cupboard, and can be drawn from {waiting.in_words(waiting.first_draw_day(notice.day))}:

    {lines.join("\n")}

    If something is yours, press "That's mine" beside it on the chart before that day.

    {link}

    """
}

// Mails a member the news that they've won something, or that their claim has been decided. Each
// letter is saved with the change that caused it, and sent afterward, so a draw never waits for it.
import json { Json }
import server/backend { Tx }
import server/jobs
import server/mail
import server/private_rows
import ./club_mail { Audience }
import ./mail_settings { Mailer }
import ./state { State, database }

pub type News = won | upheld | rejected

// `times_reopened` is that of the member's claim, as it was decided.
pub data Letter { member_id: Text, number: Int, news: News, times_reopened: Int = 0 }

pub Letter is Json { is_saved = true }

pub data Letters {}

pub Letters is jobs.Queue {
  name = "notices"  // Unsent news is saved under this name, so it has to stay.
  Value = Letter
}

pub fn tell(db: State, edit tx: Tx, member_id: Text, number: Int, news: News) {
  times_reopened = db.claims.get((number, member_id))?.times_reopened else 0
  Letters {}.add(edit tx, member_id, Letter { member_id, number, news, times_reopened })
}

// A win and a return are final, but a rejection ends when its claim is reopened.
pub fn is_standing(db: State, letter: Letter) -> Bool {
  if letter.news is not :rejected { return true }
  made = db.claims.get((letter.number, letter.member_id)) else panic("claims are never deleted")
  made.status is :rejected and made.times_reopened == letter.times_reopened
}

// Sends the news until the server stops.
pub fn send_all(mailer: Mailer) {
  (pace, options) = (Audience.one_member.pace, Audience.one_member.options())
  Letters {}.run_calls(database, pace, job => send(mailer, job.value), options: options)
}

fn send(mailer: Mailer, letter: Letter) {
  // No mail can quote a hidden detail or a claim.
  claim never uses private_rows.read_as
  claim before mail.try_send_smtp_if(_, _, _, _, _, _) { last is_standing(_, letter) returned true }

  if not is_standing(database.state(), letter) { return }
  item = database.state().items.get(letter.number) else panic("items are never deleted")
  link: Href = "{mailer.site_url}/card"
  text: Text = "{wording(letter, item.title)}\n\n{link}\n"
  message = club_mail.envelope(mailer, :one_member, letter.member_id, subject(letter.news), text)
    else return

  // A relay may be slow to answer, so this asks again just before the mail can't be taken back.
  verdict =
    mail.try_send_smtp_if(mailer.relay, "", message, () => is_standing(database.state(), letter))

  // Disabling an account is how a steward stops the mail to a dead address.
  if verdict is :give_up(_, _) and database.members().get(letter.member_id)?.disabled == true {
    return
  }

  jobs.require_sent(verdict)
}

table subject(news: News) -> Str {
  :won                 => "You've won in the draw"
  :upheld or :rejected => "The steward has decided your claim"
}

fn wording(letter: Letter, title: Str) -> Text {
  match letter.news {
    :won => "You've won: {title}. Ask the steward for No. {letter.number}."
    :upheld => "Yours again: {title}. Ask the steward for No. {letter.number}."
    :rejected => "The steward didn't accept your claim on No. {letter.number}, {title}."
  }
}

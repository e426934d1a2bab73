// Mails the club the day of a draw, and what's going into it. Each mail is saved with the
// announcement, and sent afterward.
import json { Json }
import time
import server/backend { Tx }
import server/jobs
import server/private_rows
import ../share/waiting
import ./club_mail { Audience }
import ./entries
import ./mail_settings { Mailer }
import ./state { CalledItem, LastCall, State, database }
import ./terms

data Letter { member_id: Text, call_number: Int }

Letter is Json { is_saved = true }

data Letters {}

Letters is jobs.Queue {
  name = "last_calls"
  Value = Letter
}

// Call this in the change that announces `day`.
pub fn make(edit db: State, edit tx: Tx, day: time.Date, can_mail: Bool) {
  call_number = db.next_last_call()
  db.last_calls.insert(call_number, LastCall {
    day,
    items: items_for(db, day),
    is_mailed: can_mail,
  })

  if not can_mail { return }
  for member_id in club_mail.whole_club(tx) {
    Letters {}.add(edit tx, member_id, Letter { member_id, call_number })
  }
}

// An item on hold is listed like any other, since leaving it out would give the claim away.
pub fn items_for(db: State, day: time.Date) -> List<CalledItem> {
  claim terms.is_true_list(db, day, result)

  numbers = db.in_cupboard()
    .filter(number => db.wait_is_over(number, day) and entries.has_entrants(db, number))
  prove numbers.strictly_sorted((a, b) => a < b)
  numbers.map(number => item_for(db, number))
}

fn item_for(db: State, number: Int) -> CalledItem {
  claim result.number == number and terms.is_true_line(db, result)

  title = db.items.get(number)?.title else panic("it's in the cupboard")
  entrants = entries.entrants(db, number)
  prove terms.are_entrants(db, number, entrants)
  CalledItem { number, title, entrant_count: entrants.size }
}

// Returns none once that announcement has been moved or cleared, even if its day comes back.
pub fn standing(db: State, call_number: Int) -> LastCall? {
  claim if result is some(call) {
    db.draw_day == call.day and db.last_calls.row(call_number) == call
  }

  call = try db.last_calls.get(call_number)
  if call_number == db.last_calls.size() and db.draw_day == call.day { call } else { none }
}

// Sends the mail until the server stops.
pub fn send_all(mailer: Mailer) {
  (pace, options) = (Audience.whole_club.pace, Audience.whole_club.options())
  Letters {}.run_calls(database, pace, job => send(mailer, job), options: options)
}

fn send(mailer: Mailer, job: jobs.Job<Letter>) {
  // No mail can quote a hidden detail or a claim.
  claim never uses private_rows.read_as
  claim before club_mail.send_copy(_, _, _, _, _) {
    last standing(_, job.value.call_number) returned some(_)
  }

  call = standing(database.state(), job.value.call_number) else return
  subject: Text = "Last call for the draw on {waiting.in_words(call.day)}"
  text = wording(call, link: "{mailer.site_url}/")
  club_mail.send_copy(mailer, job.value.member_id, job.idempotency_key, subject, text)
}

fn wording(call: LastCall, link: Href) -> Text {
  lines = call.items.map(item => {
    Text("No. {item.number}: {item.title} ({item.entrant_count.with_noun("entrant", "entrants")})")
  })

  list: Text = if lines.is_empty() {
    "Nothing is in the draw yet."
  } else {
    "Going into the draw so far:\n\n{lines.join("\n")}"
  }

  """
    The next draw has been announced for {waiting.in_words(call.day)}.

    {list}

    The list may still change, since the draw goes by how things stand when it's run. To enter for something, or to say that it's yours, see the chart.

    {link}

    """
}

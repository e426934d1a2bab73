// Mails a member when they've won something, or their claim has been decided. Each notice is saved
// with the change that caused it, and sent afterward, so a draw never waits for the mail.
import json { Json }
import logging
import smtp
import server/backend { Tx }
import server/jobs
import server/mail
import server/private_rows
import server/rules
import ./mail_settings { Mailer }
import ./state { State, database }

pub type News = won | upheld | rejected

// `times_reopened` is that of the member's claim, as it was decided.
data Notice { member_id: Text, number: Int, news: News, times_reopened: Int = 0 }

Notice is Json { is_saved = true }

data Notices {}

Notices is jobs.Queue {
  name = "notices"
  Value = Notice
}

pub fn tell(db: State, edit tx: Tx, member_id: Text, number: Int, news: News) {
  times_reopened = db.claims.get((number, member_id))?.times_reopened else 0
  Notices {}.add(edit tx, member_id, Notice { member_id, number, news, times_reopened })
}

// A win and a return are final, but a rejection ends when its claim is reopened.
fn is_standing(db: State, notice: Notice) -> Bool {
  if notice.news is not :rejected { return true }
  made = db.claims.get((notice.number, notice.member_id)) else panic("claims are never deleted")
  made.status is :rejected and made.times_reopened == notice.times_reopened
}

// Queues afresh one copy of each unsent mail that still stands. An earlier release may have given
// some up, which the store keeps for 30 days, and its rejections of one claim all look alike.
pub fn requeue() {
  if database.jobs().count(Notices {}) + database.jobs().count_given_up(Notices {}) == 0 { return }
  database.change(rules.no_caller(), (db, tx) => {
    Notices {}.retry_all_now(edit tx)
    for member in tx.members.list().items {
      var unsent = Set<Notice>()
      while Notices {}.first_for(tx, member.id) is some(job) {
        if is_standing(db, job.value) { unsent.add(job.value) }
        Notices {}.cancel(edit tx, job)
      }

      for notice in unsent { Notices {}.add(edit tx, member.id, notice) }
    }
  }) catch e {
    logging.warn("the unsent mail wasn't queued afresh, and stays as it was: {e}")
  }
}

// Sends the notices until the server stops. account_mail.stet logs what's wrong with the settings.
pub fn send_all() {
  (mailer, site_url) = (mail_settings.mailer(), mail_settings.site_url()) catch _ { return }

  // Each member's mail is paced by itself, so however the relay treats one address, no other waits.
  // A large draw still mustn't open hundreds of connections.
  options = jobs.Options { give_up: :not_ever, max_concurrent: 32, max_concurrent_per_owner: 1 }
  Notices {}.run_calls(
    database,
    :peer_per_owner,
    job => send(mailer, site_url, job.value),
    options: options,
  )
}

fn send(mailer: Mailer, site_url: Href, notice: Notice) {
  // No mail can quote a hidden detail or a claim.
  claim never uses private_rows.read_as
  claim before mail.try_send_smtp_if(_, _, _, _, _, _) { last is_standing(_, notice) returned true }

  if not is_standing(database.state(), notice) { return }

  // The sample's members have no accounts.
  member = database.members().get(notice.member_id) else return
  address = smtp.Address.parse_international(member.name) else return
  item = database.state().items.get(notice.number) else panic("items are never deleted")
  link: Href = "{site_url}/card"
  message = smtp.Mail {
    sender: smtp.Mailbox { name: "The Unclaimed Property Draw", address: mailer.sender },
    to: [smtp.Mailbox { name: "", address }],
    subject: subject(notice.news),
    text: "{wording(notice, item.title)}\n\n{link}\n",
  }

  // A relay may be slow to answer, so this asks again just before the mail can't be taken back.
  verdict =
    mail.try_send_smtp_if(mailer.relay, "", message, () => is_standing(database.state(), notice))

  // Disabling an account is how a steward stops the mail to a dead address.
  if verdict is :give_up(_, _) and database.members().get(member.id)?.disabled == true { return }
  jobs.require_sent(verdict)
}

table subject(news: News) -> Str {
  :won                 => "You've won in the draw"
  :upheld or :rejected => "The steward has decided your claim"
}

fn wording(notice: Notice, title: Str) -> Text {
  match notice.news {
    :won => "You've won: {title}. Ask the steward for No. {notice.number}."
    :upheld => "Yours again: {title}. Ask the steward for No. {notice.number}."
    :rejected => "The steward didn't accept your claim on No. {notice.number}, {title}."
  }
}

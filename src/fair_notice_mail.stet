// Mails a notice to the club. Each mail is saved with the notice, and sent afterward.
import json { Json }
import smtp
import server/backend { Tx }
import server/jobs
import server/mail
import server/members { Member }
import server/private_rows
import ../share/waiting
import ./mail_settings { Mailer }
import ./roles
import ./state { FairNotice, database }

data Letter { member_id: Text, notice_number: Int }

Letter is Json { is_saved = true }

data Letters {}

Letters is jobs.Queue {
  name = "fair_notices"
  Value = Letter
}

pub fn is_mailed(member: Member) -> Bool {
  roles.with_rank(member.role) is not :waiting and not member.disabled and not member.invited
}

pub fn tell_the_club(edit tx: Tx, notice_number: Int) {
  for member in tx.members.list().items.filter(is_mailed) {
    Letters {}.add(edit tx, member.id, Letter { member_id: member.id, notice_number })
  }
}

// Sends the mail until the server stops. account_mail.stet logs what's wrong with the settings.
pub fn send_all() {
  (mailer, site_url) = (mail_settings.mailer(), mail_settings.site_url()) catch _ { return }

  // An outage may be long, and a relay that limits bulk mail may word that as a final refusal.
  options = jobs.Options { give_up: :not_ever }
  Letters {}.run_calls(database, :one_peer, job => send(mailer, site_url, job), options: options)
}

fn send(mailer: Mailer, site_url: Href, job: jobs.Job<Letter>) {
  // No mail can quote a hidden detail or a claim.
  claim never uses private_rows.read_as

  member = database.members().get(job.value.member_id) else return
  if not is_mailed(member) { return }  // They've been disabled since the notice.
  address = smtp.Address.parse_international(member.name) else return
  notice = database.state().fair_notices.get(job.value.notice_number)
    else panic("notices are never deleted")
  message = smtp.Mail {
    sender: smtp.Mailbox { name: "The Unclaimed Property Draw", address: mailer.sender },
    to: [smtp.Mailbox { name: "", address }],
    subject: "Is any of this yours?",
    text: wording(notice, link: "{site_url}/"),
  }

  with mail.Transport = mailer.relay {
    jobs.require_sent(mail.try_send(job.idempotency_key, message))
  }
}

fn wording(notice: FairNotice, link: Href) -> Text {
  lines = notice.items.map(((number, item)) => {
    Text("No. {number}: {item.title} ({item.place}, found on {waiting.in_words(item.found_on)})")
  })

  """
    What follows is in the cupboard, and can be drawn from {waiting.in_words(waiting.first_draw_day(notice.day))}:

    {lines.join("\n")}

    If something is yours, press "That's mine" beside it on the chart before that day.

    {link}

    """
}

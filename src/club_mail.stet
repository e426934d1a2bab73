// Mail that goes to the whole club, with a copy for each person alone.
import smtp
import server/backend { Tx }
import server/jobs
import server/mail
import server/members { Member }
import ./mail_settings { Mailer }
import ./roles
import ./state { database }

pub fn is_mailed(member: Member) -> Bool {
  roles.with_rank(member.role) is not :waiting and not member.disabled and not member.invited
}

pub fn recipients(tx: Tx) -> List<Text> {
  tx.members.list().items.filter(is_mailed).map(member => member.id)
}

// An outage may be long, and a relay that limits bulk mail may word that as a final refusal.
pub fn keep_trying() -> jobs.Options { jobs.Options { give_up: :not_ever } }

// Every try with the same `key` has to send the same words.
pub fn send(mailer: Mailer, member_id: Text, key: Str, subject: Text, text: Text) {
  member = database.members().get(member_id) else return
  if not is_mailed(member) { return }  // They've been disabled since the mail was saved.
  address = smtp.Address.parse_international(member.name) else return
  message = smtp.Mail {
    sender: smtp.Mailbox { name: "The Unclaimed Property Draw", address: mailer.sender },
    to: [smtp.Mailbox { name: "", address }],
    subject,
    text,
  }

  with mail.Transport = mailer.relay { jobs.require_sent(mail.try_send(key, message)) }
}

// What the club's three kinds of mail share. Each letter is saved with the change that causes it,
// is sent to one person alone, and is tried until it goes or is dropped.
//
// | Kind        | Module      | Audience   | Dropped                                             |
// | A notice    | notice_mail | whole_club | never                                               |
// | A last call | last_call   | whole_club | once its day is moved or cleared                    |
// | News        | news        | one_member | if it's a rejection, once its claim is reopened, or |
// |             |             |            | once the relay refuses it for a disabled member     |
import smtp
import server/backend { Tx }
import server/jobs
import server/mail
import server/members { Member }
import ./mail_settings { Mailer }
import ./roles
import ./state { database }

// A mail to the whole club is paced as one. News is paced for each member, so however the relay
// treats one address, no other waits, though a large draw still mustn't open hundreds of
// connections. A limit of none is the queue's usual one.
pub table Audience | skips_outsiders: Bool | pace: jobs.Pace | at_once: Int? | per_member: Int? {
  whole_club       | true                  | :one_peer       | none          | none
  one_member       | false                 | :peer_per_owner | 32            | 1
}

// An outage may be long, and a relay that limits bulk mail may word that as a final refusal.
pub fn Audience.options(self) -> jobs.Options {
  jobs.Options {
    give_up: :not_ever,
    max_concurrent: @at_once,
    max_concurrent_per_owner: @per_member,
  }
}

// Anyone else is an outsider.
pub fn is_in_club(member: Member) -> Bool {
  roles.with_rank(member.role) is not :waiting and not member.disabled and not member.invited
}

pub fn whole_club(tx: Tx) -> List<Text> {
  tx.members.list().items.filter(is_in_club).map(member => member.id)
}

// Returns none for someone who is skipped, going by their account as it is at this try.
pub fn envelope(
  mailer: Mailer,
  audience: Audience,
  member_id: Text,
  subject: Text,
  text: Text,
) -> smtp.Mail? {
  member = try database.members().get(member_id)  // The sample's members have no accounts.
  if audience.skips_outsiders and not is_in_club(member) { return none }
  address = try smtp.Address.parse_international(member.name)
  smtp.Mail {
    sender: smtp.Mailbox { name: "The Unclaimed Property Draw", address: mailer.sender },
    to: [smtp.Mailbox { name: "", address }],
    subject,
    text,
  }
}

// Sends one person's copy of a mail to the whole club. Every try with the same `key` has to send
// the same words.
pub fn send_copy(mailer: Mailer, member_id: Text, key: Str, subject: Text, text: Text) {
  message = envelope(mailer, :whole_club, member_id, subject, text) else return
  with mail.Transport = mailer.relay { jobs.require_sent(mail.try_send(key, message)) }
}

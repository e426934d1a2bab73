// How a scene reads the mail that was sent, and sets what the relay does.
import server/scenarios { Behavior, Checkpoint, set_peer, set_peer_behavior, wait }

// ## The mail

// Returns the text of each mail, in the order that they were sent.
pub fn mail_to(name: Str, since: Checkpoint) -> List<Text> {
  since.outgoing_calls("MAIL {name}@example.com").map(mail => copy mail.body)
}

// For a scene that has other mail too. Returns the first line of each piece of news, sorted.
pub fn news_for(name: Str, since: Checkpoint) -> List<Text> {
  mail_to(name, since)
    .filter(body => body.contains("/card"))
    .map(body => Text(body.lines()[0]))
    .sorted()
}

// Within an hour, each of these people gets just these letters, and nobody else gets any.
pub fn expect_mail(since: Checkpoint, names: [Str], letters: List<Text>) {
  wait(1h)
  for name in names { expect mail_to(name, since) == letters }
  expect since.outgoing_calls("MAIL").size == names.size * letters.size
}

// ## The relay

pub type Member = ann | bo

pub table Refusal | code: Int {
  closing         | 421
  later           | 451
  needs_login     | 530
  no_such_user    | 550
  mailbox_full    | 552
  as_spam         | 554
}

pub type Relay = works | down | refuses_all(Refusal) | refuses_one(Member, Refusal)

pub fn Relay.takes(self, name: Str) -> Bool {
  match self {
    :works => true
    :down | :refuses_all(_) => false
    :refuses_one(member, _) => member.name != name
  }
}

// The scene fails if no mail meets the relay in this state, unless that's `optional`.
pub fn set_relay(relay: Relay, optional: Bool = false) {
  match relay {
    :works => set_peer("smtp", :ok, optional: optional)
    :down => set_peer("smtp", :down, optional: optional)
    :refuses_all(refusal) => set_peer("smtp", :status(refusal.code), optional: optional)
    :refuses_one(member, refusal) => {
      set_peer("smtp", :ok, optional: true)
      refusing = Behavior { response: :status(refusal.code), path: "{member.name}@example.com" }
      set_peer_behavior("smtp", refusing, optional: optional)
    }
  }
}

// These two aren't cases of Relay, since the models that try every case need a prompt answer.
pub fn slow_relay(delay: Duration) { set_peer("smtp", :slow(delay)) }

pub fn stall_relay() { set_peer("smtp", :stall, optional: true) }

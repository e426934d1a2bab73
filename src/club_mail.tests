// A notice, a last call and the news of a win or a decision, side by side.
import server/scenarios { Checkpoint, checkpoint, kill, start, wait }
import ./claims
import ./helpers {
  announce_draw, bag, disable, flask, give_full_notice, give_notice, list_item, new_club,
  reject_claim, run_draw, uphold_claim,
}
import ./mail_helpers { set_relay }
import ./main { play }

with scenarios

// Each mail's subject and last line.
type Outline = (Text, Text)

const notice: Outline = ("Is any of this yours?", "https://app.example/")
const last_call: Outline = ("Last call for the draw on 20 March 2027", "https://app.example/")
const win: Outline = ("You've won in the draw", "https://app.example/card")
const decision: Outline = ("The steward has decided your claim", "https://app.example/card")

// They're sorted, since each kind has a queue of its own.
fn outlines_for(name: Str, since: Checkpoint) -> List<Outline> {
  since.outgoing_calls("MAIL {name}@example.com")
    .map(mail => (mail.header("subject"), Text(mail.body.lines().last() else "")))
    .sorted()
}

test "each kind of mail has its own subject and link, and they all have the same sender" {
  play(() => {
    (sue, _, bo) = new_club()
    since = checkpoint()
    for number in [flask, bag] { bo.send(Server.claims.make(number, "A dent")) }
    give_full_notice(sue)
    reject_claim(sue, flask, "bo")
    uphold_claim(sue, bag, "bo")
    run_draw(sue, 1)
    announce_draw(sue, "2027-03-20")
    wait(1h)
    expect outlines_for("ann", since) == [notice, last_call, win]
    expect outlines_for("bo", since) == [notice, last_call, decision, decision]
    for mail in since.outgoing_calls("MAIL") {
      expect mail.header("from") == "The Unclaimed Property Draw <app@example.com>"
    }
  })
}

test "someone who is disabled during an outage gets their news, but no notice or last call" {
  play(() => {
    (sue, _, _) = new_club()
    give_full_notice(sue)
    since = checkpoint()
    set_relay(:down)
    run_draw(sue, 1)
    announce_draw(sue, "2027-03-20")
    _ = list_item(sue, "Hat")
    give_notice(sue)
    disable(sue, "ann")
    kill()
    start([])
    wait(1h)
    set_relay(:works)
    wait(1h)
    expect outlines_for("ann", since) == [win]
    expect outlines_for("bo", since) == [notice, last_call]
  })
}

import calls { Edit, Seen }
import server/scenarios { checkpoint, kill, start, wait }
import ./account { applied, joined, signed_in }
import ./claims
import ./draws
import ./fair_notice
import ./helpers { disable, give_notice, give_role, list_item, listing }
import ./items { Listing }
import ./mail_helpers { expect_mail, set_relay }
import ./main { play }
import ./people { invited }

with scenarios

const flask_line = "No. 1: Flask (Dock, found on 19 February 2027)"

// The mail of a notice that's given on 1 March.
fn letter(lines: Str) -> Text {
  """
    What follows is in the cupboard, and can be drawn from 15 March 2027:

    {lines}

    If something is yours, press "That's mine" beside it on the chart before that day.

    https://app.example/

    """
}

test "everyone gets one mail of their own, which lists the items and gives no secret away" {
  play(() => {
    (sue, _, bo) = (signed_in("steward"), joined("ann"), joined("bo"))
    _ = list_item(sue, "Flask", found_on: "2026-12-01")
    cap = sue.send(Server.items.add(Listing { ..listing("Cap"), place: "Slipway" }))
    if each(false, true) { bo.send(Server.claims.make(cap, "Blue tape")) }
    expect sue.send(Server.fair_notice.people_to_mail()) == 3
    since = checkpoint()
    give_notice(sue)
    expect give_notice(sue) fails _

    names: [Str] = ["steward", "ann", "bo"]
    expect_mail(since, names, [
      letter(
        "No. 1: Flask (Dock, found on 1 December 2026)\nNo. 2: Cap (Slipway, found on 19 February 2027)"
      ),
    ])
    for name in names {
      expect since.places_reached("{name}@example.com") == [:mail("{name}@example.com")]
    }
  })
}

test "just the club's members and stewards are mailed, even after an outage and a restart" {
  play(() => {
    (sue, ed) = (signed_in("steward"), invited("ed", :steward).0)
    _ = (joined("ann"), joined("bo"), applied("cy"))
    disable(sue, "bo")
    sue.send(Server.people.invite("Di", "di@example.com"))
    _ = list_item(sue, "Flask")
    wait(1m)
    since = checkpoint()

    flask_alone = Seen.of(sue.send(Server.fair_notice.needed()))
    _ = list_item(ed, "Cap")
    expect sue.send(Server.fair_notice.give(flask_alone)) fails e and e.code == "changed_elsewhere"
    wait(1m)
    expect since.outgoing_calls("MAIL").is_empty()

    expect sue.send(Server.fair_notice.people_to_mail()) == 3
    set_relay(:down)
    give_notice(sue)
    kill()
    start([])
    wait(each(1m, 120h))
    set_relay(:works)
    lines: Text = "{flask_line}\nNo. 2: Cap (Dock, found on 19 February 2027)"
    expect_mail(since, ["steward", "ed", "ann"], [letter(lines)])
  })
}

test "a late mail says what the notice said, and leaves out whoever has come or gone since" {
  play(() => {
    (sue, _, _, _) = (signed_in("steward"), joined("ann"), joined("bo"), applied("cy"))
    (flask, since) = (list_item(sue, "Flask"), checkpoint())
    set_relay(:down)
    give_notice(sue)
    moved = Listing { ..listing("Flask"), place: "Slipway" }
    _ = sue.send(Server.items.update(flask, Edit.of(listing("Flask"), moved)))
    _ = list_item(sue, "Cap")
    disable(sue, "bo")
    give_role(sue, "cy", :member)
    wait(1m)
    set_relay(:works)
    expect_mail(since, ["steward", "ann"], [letter(flask_line)])
  })
}

test "a notice is saved once and with its mail, even if the server crashes or its disk fails" {
  set_time_limit(5m)
  play(() => {
    (sue, _) = (signed_in("steward"), joined("ann"))
    (_, since) = (list_item(sue, "Flask"), checkpoint())
    giving = Server.fair_notice.give(Seen.of(sue.send(Server.fair_notice.needed())))
    same_call = sue.with_header("idempotency-key", "the-notice")
    _ = simulate(() => same_call.post_call(giving))
    same_call.send(giving)
    wait(1h)

    expect sue.send(Server.draws.unsent_notices()).is_empty()

    // A crash can make a relay take one mail twice, and its id lets a mailbox hide the second.
    for name in ["steward", "ann"] {
      sent = since.outgoing_calls("MAIL {name}@example.com")
      expect Set.of(sent.map(mail => mail.header("message-id"))).size == 1
    }
  })
}

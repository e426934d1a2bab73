import calls { Edit, Seen }
import server/scenarios { Checkpoint, checkpoint, kill, set_peer, start, wait }
import ./account { applied, joined, signed_in }
import ./claims
import ./draws
import ./fair_notice
import ./helpers { give_notice, list_item, listing, mail_to }
import ./items { Listing }
import ./main { play }
import ./people { id_of, invited }

with scenarios

fn mail_counts(names: [Str], since: Checkpoint) -> List<Int> {
  names.map(name => mail_to(name, since).size)
}

test "everyone gets one mail of their own, which lists the items and gives no secret away" {
  play(() => {
    (sue, _, bo) = (signed_in("steward"), joined("ann"), joined("bo"))
    _ = list_item(sue, "Flask", found_on: "2026-12-01")
    cap = sue.send(Server.items.add(Listing { ..listing("Cap"), place: "Slipway" }))
    if each(false, true) { bo.send(Server.claims.make(cap, "Blue tape")) }
    expect sue.send(Server.fair_notice.people_to_mail()) == 3
    since = checkpoint()
    give_notice(sue)
    expect give_notice(sue) fails _
    wait(1h)

    expect since.outgoing_calls("MAIL").size == 3
    names = ["steward", "ann", "bo"]
    for name in names {
      expect mail_to(name, since) == [
        """
          What follows is in the cupboard, and can be drawn from 15 March 2027:

          No. 1: Flask (Dock, found on 1 December 2026)
          No. 2: Cap (Slipway, found on 19 February 2027)

          If something is yours, press "That's mine" beside it on the chart before that day.

          https://app.example/

          """,
      ]
      expect since.places_reached("{name}@example.com") == [:mail("{name}@example.com")]
    }
  })
}

test "just the club's members and stewards are mailed, even after an outage and a restart" {
  play(() => {
    (sue, ed) = (signed_in("steward"), invited("ed", :steward).0)
    _ = (joined("ann"), joined("bo"), applied("cy"))
    sue.send(Server.people.set_disabled(id_of(sue, "bo"), true))
    sue.send(Server.people.invite("Di", "di@example.com"))
    _ = list_item(sue, "Flask")
    wait(1m)
    since = checkpoint()

    flask_alone = Seen.of(sue.send(Server.fair_notice.needed()))
    _ = list_item(ed, "Cap")
    expect sue.send(Server.fair_notice.give(flask_alone)) fails e and e.code == "changed_elsewhere"
    wait(1m)
    expect since.outgoing_calls("MAIL").is_empty()

    expect sue.send(Server.fair_notice.people_to_mail()) == 3
    set_peer("smtp", :down)
    give_notice(sue)
    kill()
    start([])
    wait(each(1m, 120h))
    set_peer("smtp", :ok)
    wait(1h)
    expect mail_counts(["steward", "ed", "ann", "bo", "cy", "di"], since) == [1, 1, 1, 0, 0, 0]
    expect mail_to("ann", since)[0].contains("15 March 2027:\n\nNo. 1: Flask")
    expect mail_to("ann", since)[0].contains("No. 2: Cap")
  })
}

test "a late mail says what the notice said, and leaves out whoever has come or gone since" {
  play(() => {
    (sue, _, _, _) = (signed_in("steward"), joined("ann"), joined("bo"), applied("cy"))
    (flask, since) = (list_item(sue, "Flask"), checkpoint())
    set_peer("smtp", :down)
    give_notice(sue)
    moved = Listing { ..listing("Flask"), place: "Slipway" }
    _ = sue.send(Server.items.update(flask, Edit.of(listing("Flask"), moved)))
    _ = list_item(sue, "Cap")
    sue.send(Server.people.set_disabled(id_of(sue, "bo"), true))
    sue.send(Server.people.set_role(id_of(sue, "cy"), :member))
    wait(1m)
    set_peer("smtp", :ok)
    wait(1h)
    expect mail_counts(["steward", "ann", "bo", "cy"], since) == [1, 1, 0, 0]
    expect mail_to("ann", since)[0]
      .contains(":\n\nNo. 1: Flask (Dock, found on 19 February 2027)\n\nIf")
  })
}

test "a notice is saved once and with its mail, even if the server crashes or its disk fails" {
  set_time_limit(5m)
  play(() => {
    (sue, _) = (signed_in("steward"), joined("ann"))
    (_, since) = (list_item(sue, "Flask"), checkpoint())
    giving = Server.fair_notice.give(Seen.of(sue.send(Server.fair_notice.needed())))
    same_call = sue.with_header("idempotency-key", "the-notice")
    _ = simulate(() => same_call.post_call(giving))
    same_call.send(giving)
    wait(1h)

    expect sue.send(Server.draws.unsent_notices()).is_empty()

    // A crash can make a relay take one mail twice, and its id lets a mailbox hide the second.
    for name in ["steward", "ann"] {
      sent = since.outgoing_calls("MAIL {name}@example.com")
      expect Set.of(sent.map(mail => mail.header("message-id"))).size == 1
    }
  })
}

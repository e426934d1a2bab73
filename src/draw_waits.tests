// How a draw treats the items that are still waiting for their owners.
import calls { Edit, Seen }
import test_tabs
import time
import server/scenarios { TestClient, checkpoint, kill, start, wait }
import ./account { joined, signed_in }
import ./claims
import ./draws
import ./entries
import ./helpers {
  day, entrant_names, give_full_notice, give_notice, list_item, listing, next_draw, notice_day,
  play_race, race, run_draw, status_of, texts, uphold_claim, wanted_item, winner_of,
}
import ./items
import ./mail_helpers { mail_to }
import ./main { play, play_with, usual_settings }
import ./results
import ./seasons { Announcement }

with scenarios

fn wait_until(moment: Str) {
  target = time.parse(moment) else panic("not a time")
  wait(Duration.from_ms(target.ms() - checkpoint().at))
}

fn refusal(steward: TestClient) -> Text {
  run_draw(steward, next_draw(steward)) catch e { return copy e.message }
  "It was drawn."
}

const needs_notice = "Nothing can be drawn yet. The free items with entrants need notice first."

fn ready_on(day: Str) -> Text {
  "Nothing can be drawn yet. The first free item with an entrant will be ready on {day}."
}

// Returns what the latest draw gave out, and what it held over.
fn latest_draw(reader: TestClient) -> (List<Int>, List<Int>) {
  report = reader.send(Server.results.report(none)) else panic("there's been no draw")
  (report.won.map(line => line.number), report.held_over.map(line => line.number))
}

test "an item with no notice is never drawn, however long it has been there" {
  play(() => {
    (_, ann) = (joined("bo"), joined("ann"))
    ann.send(Server.entries.enter(list_item(signed_in("steward"), "Flask", found_on: "2026-12-01")))
    expect refusal(signed_in("steward")) == needs_notice
    wait_until("2027-04-01T09:00:00Z")
    (sue, since) = (signed_in("steward"), checkpoint())
    expect refusal(sue) == needs_notice

    give_notice(sue)
    expect refusal(sue) == ready_on("15 April 2027")
    wait(1m)
    for name in ["steward", "ann", "bo"] {
      expect mail_to(name, since) is [mail] and mail.contains("15 April 2027:\n\nNo. 1: Flask")
    }
  })
}

// The last zone's clocks go forward on 14 March.
const zones: [(Str, Str, Str)] = [
  ("UTC0", "Z", "Z"),
  ("LINT-14", "+14:00", "+14:00"),
  ("SST11", "-11:00", "-11:00"),
  ("EST5EDT,M3.2.0,M11.1.0", "-05:00", "-04:00"),
]

test "the wait ends as the 14th day begins in the club's zone, through a new season and a restart" {
  (zone, early_offset, late_offset) = each(zones)
  play_with(usual_settings() + ["TZ={zone}"], [], () => {
    (sue, ann) = (signed_in("steward"), joined("ann"))
    flask = wanted_item(sue, "Flask", [copy ann])
    wait_until("2027-03-01T23:50:00{early_offset}")
    give_notice(sue)
    sue.send(Server.seasons.begin(Seen.of(1), "Summer"))
    wait(1m)
    kill()
    start([])

    wait_until("2027-03-14T23:59:00{late_offset}")
    expect refusal(sue) == ready_on("15 March 2027")
    wait(2m)
    run_draw(sue, 1)
    expect winner_of(ann, flask) == "ann" and notice_day(ann, flask) == day("2027-03-01")
  })
}

test "each item waits for its own day, and isn't held over until then" {
  play(() => {
    (sue, ann, bo) = (signed_in("steward"), joined("ann"), joined("bo"))
    flask = wanted_item(sue, "Flask", [copy ann])
    give_notice(sue)
    wait_until("2027-03-05T09:00:00Z")
    (cap, bag) = (wanted_item(sue, "Cap", [copy ann]), wanted_item(sue, "Bag", [copy ann]))
    bo.send(Server.claims.make(cap, "A dent"))
    since = checkpoint()
    give_notice(sue)
    wait_until("2027-03-06T09:00:00Z")
    expect mail_to("ann", since)[0].lines().filter(line => line.starts_with("No.")) == [
      "No. 2: Cap (Dock, found on 19 February 2027)",
      "No. 3: Bag (Dock, found on 19 February 2027)",
    ]
    hat = wanted_item(sue, "Hat", [copy ann])
    expect refusal(sue) == ready_on("15 March 2027")

    wait_until("2027-03-15T09:00:00Z")
    run_draw(sue, 1)
    expect latest_draw(ann) == ([flask], [])
    expect refusal(sue) == ready_on("19 March 2027")

    wait_until("2027-03-19T09:00:00Z")
    run_draw(sue, 2)
    expect latest_draw(ann) == ([bag], [cap]) and winner_of(ann, bag) == "ann"
    expect status_of(ann, hat) is :free and entrant_names(ann, hat) == ["ann"]

    // The cap's wait is over, but it isn't free.
    expect refusal(sue) == needs_notice
  })
}

test "a draw needs both the announced day and the end of the wait" {
  play(() => {
    sue = signed_in("steward")
    flask = wanted_item(sue, "Flask", [joined("ann")])
    give_notice(sue)
    (first, second) =
      (Announcement { day: day("2027-03-10") }, Announcement { day: day("2027-03-20") })
    _ = sue.send(Server.seasons.announce(Edit.of(Announcement { day: none }, first)))
    wait_until("2027-03-10T09:00:00Z")
    expect refusal(sue) == ready_on("15 March 2027")
    expect sue.send(Server.seasons.dateline()).draw_day == first.day

    _ = sue.send(Server.seasons.announce(Edit.of(first, second)))
    wait_until("2027-03-15T09:00:00Z")
    expect refusal(sue).starts_with("The draw was announced for a later day.")
    wait_until("2027-03-20T09:00:00Z")
    run_draw(sue, 1)
    expect winner_of(sue, flask) == "ann"
  })
}

test "a return or a removal never waits, and the next notice leaves those items out" {
  play(() => {
    (sue, bo) = (signed_in("steward"), joined("bo"))
    flask = list_item(sue, "Flask")
    bo.send(Server.claims.make(flask, "A dent"))
    uphold_claim(sue, flask, "bo")
    (_, bag) = (list_item(sue, "Cap"), list_item(sue, "Bag"))
    sue.send(Server.items.remove(bag, Seen.of(listing("Bag"))))
    since = checkpoint()
    give_notice(sue)
    wait(1m)
    expect mail_to("steward", since)[0].lines().filter(line => line.starts_with("No."))
      == ["No. 2: Cap (Dock, found on 19 February 2027)"]
  })
}

test "when a new title races the draw, the item is won by its old title or not at all" {
  play_race(delay => {
    sue = signed_in("steward")
    flask = wanted_item(sue, "Flask", [joined("ann")])
    give_full_notice(sue)
    renaming =
      Server.items.update(flask, Edit.of(listing("Flask"), listing("Jacket")), may_end_notice: true)
    replies = race(delay, (sue, renaming), (sue, Server.draws.run(Seen.of(1))))
    if replies[0].status() == 200 {
      expect replies[1].contains(needs_notice) and status_of(sue, flask) is :free
    } else {
      expect replies[0].contains("has been won") and winner_of(sue, flask) == "ann"
      expect sue.send(Server.items.as_listed(flask)).title == "Flask"
    }
  })
}

// ## Through the page

test "the desk lists what's waiting apart, and counts only what's ready" with test_tabs {
  play(() => {
    (sue, ann, bo) = (signed_in("steward"), joined("ann"), joined("bo"))
    _ = (wanted_item(sue, "Flask", [copy ann]), list_item(sue, "Sock"))
    expect draw_on_desk(sue)[0] == "Draw No. 1. The free items with entrants need notice first."
    give_notice(sue)
    wait_until("2027-03-05T09:00:00Z")
    (cap, _) = (wanted_item(sue, "Cap", [copy ann]), wanted_item(sue, "Bag", [copy ann]))
    bo.send(Server.claims.make(cap, "A dent"))
    give_notice(sue)
    _ = wanted_item(sue, "Hat", [copy ann])
    expect draw_on_desk(sue)[..2] == [
      "Draw No. 1. The first free item with an entrant will be ready on Mar 15, 2027.",
      "Waiting for their owners",
    ]
    desk = sue.open_tab("/desk?job=draw")
    expect desk.is_disabled("Run the draw")
    desk.close()

    wait_until("2027-03-15T09:00:00Z")
    expect draw_on_desk(sue) == [
      "Draw No. 1. 1 item is ready to be drawn.",
      "Going into the draw",
      "Flask",
      "Waiting for their owners",
      "Cap",
      "Can be drawn from Mar 19, 2027 · On hold",
      "Bag",
      "Can be drawn from Mar 19, 2027",
      "Hat",
      "No notice yet",
      "Staying, with no takers",
      "Sock",
    ]
  })
}

fn draw_on_desk(steward: TestClient) -> List<Text> {
  desk = steward.open_tab("/desk?job=draw")
  shown = texts(desk, ".callout p, .briefs :is(h2, a, .wait)")
  desk.close()
  shown
}

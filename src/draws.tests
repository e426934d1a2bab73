import test_tabs
import server/scenarios { kill, start }
import ./account { joined, signed_in }
import ./claims
import ./handovers
import ./entries
import ./helpers {
  disable, entrant_names, give_full_notice, give_role, list_item, new_club, play_race, race,
  reject_claim, run_draw, status_of, uphold_claim, wanted_item, winner_of,
}
import ./main { play }
import ./people { id_of }
import ./seasons

with scenarios

test "a draw gives out what's free and wanted, and a later one what has been put back" {
  play(() => {
    (steward, ann, bo) = (signed_in("steward"), joined("ann"), joined("bo"))
    (flask, cap) =
      (wanted_item(steward, "Flask", [copy ann]), wanted_item(steward, "Cap", [copy ann]))
    sock = list_item(steward, "Sock")
    bo.send(Server.claims.make(cap, "Blue tape"))
    give_full_notice(steward)
    run_draw(steward, 1)
    expect [flask, cap, sock].map(item => status_of(steward, item).name)
      == ["won", "on_hold", "free"]

    reject_claim(steward, cap, "bo")
    run_draw(steward, 2)
    expect winner_of(bo, flask) == "ann" and winner_of(bo, cap) == "ann"
  })
}

test "when a claim races the draw, it either holds the item or is refused" {
  play_race(delay => {
    (steward, ann, bo) = (signed_in("steward"), joined("ann"), joined("bo"))
    flask = wanted_item(steward, "Flask", [ann])
    give_full_notice(steward)
    claiming = Server.claims.make(flask, "A dent")
    replies = race(delay, (bo, claiming), (steward, Server.draws.run(Seen.of(1))))
    if replies[0].status() == 200 {
      expect status_of(bo, flask) is :on_hold and replies[1].contains("nothing to draw")
    } else {
      expect winner_of(bo, flask) == "ann" and replies[0].contains("has been won")
    }
  })
}

test "nobody can redraw a result, even after a restart" {
  play(() => {
    (steward, ann) = (signed_in("steward"), joined("ann"))
    flask = wanted_item(steward, "Flask", [copy ann, joined("bo"), joined("cy")])
    give_full_notice(steward)
    expect run_draw(ann, 1) fails e and e.message == "That's only for the steward."
    run_draw(steward, 1)
    winner = winner_of(ann, flask)
    kill()
    start([])
    expect run_draw(steward, 1) fails e and e.message.starts_with("That draw has just been run.")
    expect run_draw(steward, 2) fails e and e.message.starts_with("There's nothing to draw")
    expect ann.send(Server.entries.withdraw(flask)) fails e and e.message.contains("has been won")
    expect winner is not none and winner_of(ann, flask) == winner
  })
}

test "a draw is saved whole and once, even if the server crashes or its disk fails" {
  set_time_limit(5m)
  play(() => {
    (steward, members) = (signed_in("steward"), [joined("ann"), joined("bo")])
    items = [wanted_item(steward, "Flask", members), wanted_item(steward, "Cap", members)]
    give_full_notice(steward)
    same_call = steward.with_header("idempotency-key", "the-draw")
    _ = simulate(() => same_call.post_call(Server.draws.run(Seen.of(1))))
    run_draw(same_call, 1)
    expect items.filter_map(item => winner_of(steward, item)).sorted() == ["ann", "bo"]
  })
}

test "a win in an earlier draw counts against someone, and getting their own back doesn't" {
  play(() => {
    (steward, ann) = (signed_in("steward"), joined("ann"))
    others = ["bo", "cy", "di", "ed"].map(name => joined(name))
    for member in others { _ = wanted_item(steward, "Sock", [copy member]) }
    flask = list_item(steward, "Flask")
    ann.send(Server.claims.make(flask, "A dent"))
    uphold_claim(steward, flask, "ann")
    give_full_notice(steward)
    run_draw(steward, 1)

    jacket = wanted_item(steward, "Jacket", others + [ann])
    give_full_notice(steward)
    run_draw(steward, 2)
    expect winner_of(steward, jacket) == "ann"
  })
}

test "someone who has left the club can't win" {
  play(() => {
    steward = signed_in("steward")
    _ = wanted_item(steward, "Flask", [joined("ann")])
    disable(steward, "ann")
    give_full_notice(steward)
    expect run_draw(steward, 1) fails e and e.message.starts_with("There's nothing to draw")
  })
}

test "a steward can't win by rejecting the owner's claim on an item that she'd entered for" {
  play(() => {
    (sue, ann, bo, cy) = (signed_in("steward"), joined("ann"), joined("bo"), joined("cy"))
    flask = wanted_item(sue, "Flask", [copy ann])
    bo.send(Server.claims.make(flask, "A dent"))
    give_role(sue, "ann", :steward)
    reject_claim(ann, flask, "bo")
    give_full_notice(sue)
    expect run_draw(ann, 1) fails e and e.message.starts_with("There's nothing to draw")
    expect entrant_names(bo, flask).is_empty()

    cy.send(Server.entries.enter(flask))
    run_draw(ann, 1)
    expect winner_of(bo, flask) == "cy" and entrant_names(bo, flask) == ["cy"]
  })
}

test "a steward's entry counts again once she's a member, and a later promotion takes no win away" {
  play(() => {
    (sue, ann) = (signed_in("steward"), joined("ann"))
    flask = wanted_item(sue, "Flask", [copy ann])
    give_role(sue, "ann", :steward)
    expect entrant_names(sue, flask).is_empty()
    give_role(sue, "ann", :member)
    expect entrant_names(sue, flask) == ["ann"]
    give_full_notice(sue)
    run_draw(sue, 1)

    give_role(sue, "ann", :steward)
    expect winner_of(sue, flask) == "ann" and entrant_names(sue, flask) == ["ann"]
    expect ann.send(Server.handovers.mine()).map(parcel => parcel.number) == [flask]
  })
}

test "when a promotion races the draw, she either wins as a member or isn't in it" {
  play_race(delay => {
    sue = signed_in("steward")
    flask = wanted_item(sue, "Flask", [joined("ann")])
    give_full_notice(sue)
    promoting = Server.people.set_role(id_of(sue, "ann"), :steward)
    replies = race(delay, (sue, promoting), (sue, Server.draws.run(Seen.of(1))))
    expect replies[0].status() == 200
    if replies[1].status() == 200 {
      expect winner_of(sue, flask) == "ann"
    } else {
      expect replies[1].contains("nothing to draw") and entrant_names(sue, flask).is_empty()
    }
  })
}

test "each draw has luck of its own" {
  play(() => {
    (steward, members) = (signed_in("steward"), [joined("ann"), joined("bo")])
    var winners = Set<Text>()
    for _ in 1..=30 { _ = list_item(steward, "Flask") }
    give_full_notice(steward)
    for number in 1..=30 {
      for member in members { member.send(Server.entries.enter(number)) }
      run_draw(steward, number)
      winners.add(winner_of(steward, number) else panic("it was just drawn"))
      if winners.size == 2 { break }
      steward.send(Server.seasons.begin(Seen.of(number), "Next"))
    }

    expect winners.size == 2
  })
}

test "the desk and the server each say in their own words that no free item has an entrant"
    with test_tabs {
  play(() => {
    ((sue, _, bo), cap) = (new_club(), helpers.cap)
    bo.send(Server.claims.make(cap, "A dent"))
    give_full_notice(sue)
    desk = sue.open_tab("/desk?job=draw")
    expect desk.is_visible("Draw No. 1. No free item has an entrant yet.")
    expect desk.is_disabled("Run the draw")
    expect run_draw(sue, 1) fails e
      and e.message == "There's nothing to draw, since no free item has an entrant."
  })
}

import test_tabs { css }
import server/scenarios { wait }
import ./account { joined, signed_in }
import ./claims
import ./helpers { list_item, run_draw, take_name, texts, uphold_claim, wanted_item }
import ./main { play }

with scenarios

test "each member is told what's theirs to collect, until the steward ticks it off" with test_tabs {
  play(() => {
    (steward, ann, bo) = (signed_in("steward"), joined("ann"), joined("bo"))
    (_, flask) = (wanted_item(steward, "Cap", [copy bo]), list_item(steward, "Flask"))
    for member in [copy bo, copy ann] { member.send(Server.claims.make(flask, "A dent")) }
    uphold_claim(steward, flask, "ann")
    run_draw(steward, 1)
    expect texts(ann.open_tab("/card"), ".notice")
      == ["Yours again: Flask. Ask the steward for No. 2."]
    card = bo.open_tab("/card")
    expect texts(card, ".tally, .notice") == ["1", "You've won: Cap. Ask the steward for No. 1."]

    desk = steward.open_tab("/desk?job=handover")
    expect texts(desk, ".ledger b, .ledger small")
      == ["ann", "Owns No. 2, Flask", "bo", "Won No. 1, Cap"]
    desk.click("Collected: Cap")
    expect texts(desk, ".tally") == ["1"]
    card.reload()
    expect texts(card, ".tally, .notice").is_empty()
  })
}

test "only the steward ticks off an item, once it's decided, and it stays on her list for a day" {
  play(() => {
    (steward, ann) = (signed_in("steward"), joined("ann"))
    cap = wanted_item(steward, "Cap", [copy ann])
    ticking = Server.handovers.set_collected(cap, true)
    expect steward.send(ticking) fails e and e.message == "That item hasn't been won or returned."
    run_draw(steward, 1)
    expect ann.send(ticking) fails e and e.kind is :forbidden
    steward.send(ticking)
    steward.send(Server.handovers.set_collected(cap, false))
    expect ann.send(Server.handovers.mine()).size == 1

    steward.send(ticking)
    wait(23h)
    expect steward.send(Server.handovers.list()).size == 1
    wait(2h)
    expect steward.send(Server.handovers.list()).is_empty()
  })
}

// ## Telling people apart

test "the steward tells two Toms apart by their addresses, which no member is sent" with test_tabs {
  play(() => {
    (sue, first, second) = (signed_in("steward"), joined("tom1"), joined("tom2"))
    (_, cap) = (wanted_item(sue, "Flask", [copy first]), list_item(sue, "Cap"))
    for tom in [copy first, copy second] { take_name(tom, "Tom") }
    run_draw(sue, 1)
    second.send(Server.claims.make(cap, "A dent"))

    desk = sue.open_tab("/desk")
    expect texts(desk, ".statements .address") == ["tom2@example.com"]
    desk.click("Return it: Tom's claim on Cap")
    expect desk.has_text(css("dialog"), "tom2@example.com")
    desk.click("Yes, it's theirs")
    desk.visit("/desk?job=handover")
    expect texts(desk, ".ledger :is(b, .address, small)") == [
      "Tom", "tom1@example.com", "Won No. 1, Flask",
      "Tom", "tom2@example.com", "Owns No. 2, Cap",
    ]

    tab = joined("bo").open_tab("/results")
    expect texts(tab, ".winners-name") == ["Tom"]
    for screen in ["/", "/items/1", "/items/2", "/card", "/people", "/desk"] { tab.visit(screen) }
    expect tab.is_visible("That's only for the steward.")
    expect tab.received_text().contains("Tom") and not tab.received_text().contains("@example")
  })
}

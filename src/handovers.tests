import test_tabs { css }
import server/scenarios { wait }
import ./account { joined, signed_in }
import ./claims
import ./helpers {
  disable, give_full_notice, give_role, list_item, run_draw, take_name, texts, uphold_claim,
  wanted_item,
}
import ./main { play }
import ./sample

with scenarios

test "each member is told what's theirs to collect, until the steward ticks it off" with test_tabs {
  play(() => {
    (steward, ann, bo) = (signed_in("steward"), joined("ann"), joined("bo"))
    (_, flask) = (wanted_item(steward, "Cap", [copy bo]), list_item(steward, "Flask"))
    for member in [copy bo, copy ann] { member.send(Server.claims.make(flask, "A dent")) }
    uphold_claim(steward, flask, "ann")
    give_full_notice(steward)
    run_draw(steward, 1)
    expect texts(ann.open_tab("/card"), ".callout")
      == ["Yours again: Flask. Ask the steward for No. 2."]
    card = bo.open_tab("/card")
    expect texts(card, ".tally, .callout") == ["1", "You've won: Cap. Ask the steward for No. 1."]

    desk = steward.open_tab("/desk?job=handover")
    expect texts(desk, ".ledger bdi, .ledger small")
      == ["ann", "Owns No. 2, Flask", "bo", "Won No. 1, Cap"]
    desk.click("Collected: Cap")
    expect texts(desk, ".tally") == ["1"]
    card.reload()
    expect texts(card, ".tally, .callout").is_empty()
  })
}

test "only the steward ticks off an item, once it's decided, and it stays on her list for a day" {
  play(() => {
    (steward, ann) = (signed_in("steward"), joined("ann"))
    cap = wanted_item(steward, "Cap", [copy ann])
    ticking = Server.handovers.set_collected(cap, true)
    expect steward.send(ticking) fails e and e.message == "That item hasn't been won or returned."
    give_full_notice(steward)
    run_draw(steward, 1)
    expect ann.send(ticking) fails e and e.kind is :forbidden
    steward.send(ticking)
    steward.send(Server.handovers.set_collected(cap, false))
    expect ann.send(Server.handovers.mine()).size == 1

    steward.send(ticking)
    wait(23h)
    expect steward.send(Server.handovers.list()).size == 1
    wait(2h)
    expect steward.send(Server.handovers.list()).is_empty()
  })
}

// ## Telling people apart

test "the steward tells two Toms apart by their addresses, which no member is sent" with test_tabs {
  play(() => {
    (sue, first, second) = (signed_in("steward"), joined("tom1"), joined("tom2"))
    (_, cap) = (wanted_item(sue, "Flask", [copy first]), list_item(sue, "Cap"))
    for tom in [copy first, copy second] { take_name(tom, "Tom") }
    give_full_notice(sue)
    run_draw(sue, 1)
    second.send(Server.claims.make(cap, "A dent"))

    desk = sue.open_tab("/desk")
    expect texts(desk, ".statements .address") == ["tom2@example.com"]
    desk.click("Return it: Tom's claim on Cap")
    expect desk.has_text(css("dialog"), "tom2@example.com")
    desk.click("Yes, it's theirs")
    desk.visit("/desk?job=handover")
    expect texts(desk, ".ledger :is(bdi, .address, small)") == [
      "Tom", "tom1@example.com", "Won No. 1, Flask",
      "Tom", "tom2@example.com", "Owns No. 2, Cap",
    ]

    tab = joined("bo").open_tab("/results")
    expect texts(tab, ".winners-name") == ["Tom"]
    for screen in ["/", "/items/1", "/items/2", "/card", "/people", "/desk"] { tab.visit(screen) }
    expect tab.is_visible("That's only for the steward.")
    expect tab.received_text().contains("Tom") and not tab.received_text().contains("@example")
  })
}

type Later = nothing | disabled | promoted | renamed

test "each claim and parcel has its own person's address, whatever becomes of them" with test_tabs {
  set_time_limit(5m)
  play(() => {
    sue = signed_in("steward")
    sue.send(Server.sample.load())

    // The desk is open before they join, and has to learn their addresses by itself.
    (claims, parcels) = (sue.open_tab("/desk"), sue.open_tab("/desk?job=handover"))
    (tom1, tom2, mug) = (joined("tom1"), joined("tom2"), list_item(sue, "Mug"))
    for tom in [copy tom1, copy tom2] { take_name(tom, "Tom") }
    for tom in [copy tom2, copy tom1] { tom.send(Server.claims.make(mug, "A dent")) }
    for tom in [copy tom1, copy tom2, copy tom1] { _ = wanted_item(sue, "Sock", [copy tom]) }
    give_full_notice(sue)
    run_draw(sue, 1)
    match each(Later.all) {
      :nothing => {}
      :disabled => disable(sue, "tom2")
      :promoted => give_role(sue, "tom2", :steward)
      :renamed => take_name(tom2, "tom1@example.com")
    }

    // The sample's three claimants and nine winners have no addresses.
    wait(30s)
    expect claims.count(css(".statements > div")) == 5 and parcels.count(css(".ledger li")) == 12
    expect texts(claims, ".address") == ["tom2@example.com", "tom1@example.com"]
    expect texts(parcels, ".address, b:has(.address) + small") == [
      "tom1@example.com", "Won No. 14, Sock",
      "tom1@example.com", "Won No. 16, Sock",
      "tom2@example.com", "Won No. 15, Sock",
    ]
  })
}

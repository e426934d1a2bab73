import calls { Seen }
import test_tabs { css }
import server/scenarios { TestClient, becomes_true, wait }
import ./account { joined, signed_in }
import ./claims
import ./entries
import ./helpers {
  disable, give_full_notice, list_item, listing, new_club, reject_claim, run_draw, status_of,
  take_name, texts, uphold_claim, wanted_item,
}
import ./items
import ./main { play }
import ./seasons

with scenarios, test_tabs

test "the results chart each item as it stood at its turn, however long ago that was" {
  play(() => {
    (steward, ann, bo) = (signed_in("steward"), joined("ann"), joined("bo"))
    _ = wanted_item(steward, "Sock", [copy bo])
    give_full_notice(steward)
    run_draw(steward, 1)
    _ = wanted_item(steward, "Cap", [copy ann])
    _ = wanted_item(steward, "Jacket", [bo, copy ann])
    give_full_notice(steward)
    run_draw(steward, 2)
    wait(24h)

    tab = ann.open_tab("/results")
    expect texts(tab, "hgroup > *") == [
      "Draw No. 2 · Opening season · March 29, 2027",
      "Jacket goes to ann",
      "The Steward drew 2 items. 1 member had a first win of the season.",
    ]
    expect texts(tab, ".title, .days, .entrants, .winners-name")
      == ["Jacket", "38", "2", "ann", "Cap", "38", "1", "ann"]
    expect texts(tab, ".notice-day") == List.filled(2, Text("Notice given on Mar 15, 2027"))
    expect tab.count(css(".dots .winner.me")) == 2 and tab.count(css(".dots .winner.had-won")) == 1
    expect tab.count(css(".dots .had-won")) == 2

    tab.click("No. 1, Opening season")
    expect texts(tab, ".title, .winners-name") == ["Sock", "bo"]
    expect texts(tab, ".notice-day") == ["Notice given on Mar 1, 2027"]
    tab.click("Sock")
    expect texts(tab, "dd") == ["24", "Feb 19, 2027", "Dock", "Mar 1, 2027"]
    tab.visit("/results?draw=3")
    expect tab.is_visible("There's no draw with that number.")
  })
}

test "a claim that overtakes the steward's press keeps its item out of the draw" {
  play(() => {
    (steward, ann, bo) = (signed_in("steward"), joined("ann"), joined("bo"))
    (flask, _) = (wanted_item(steward, "Flask", [copy ann]), wanted_item(steward, "Cap", [ann]))
    (_, mug) = (list_item(steward, "Sock"), list_item(steward, "Mug"))
    bo.send(Server.claims.make(mug, "A chip"))
    give_full_notice(steward)
    tab = steward.open_tab("/desk?job=draw")
    expect tab.is_visible("Draw No. 1. 2 items are ready to be drawn.")
    expect texts(tab, ".briefs section h2, .briefs a") == [
      "Going into the draw",
      "Flask",
      "Cap",
      "On hold for a claim",
      "Mug",
      "Staying, with no takers",
      "Sock",
    ]

    tab.click("Run the draw")
    tab.set_network(:late_request(2s))
    tab.click("Draw now")
    bo.send(Server.claims.make(flask, "A dent"))
    expect becomes_true(30s, () => texts(tab, ".chart .title") == ["Cap"])
    expect texts(tab, "aside h2, aside a")[..3]
      == ["Held over from this draw", "Flask", "Every draw"]
  })
}

test "confirming a draw that has been run meanwhile doesn't run the next" {
  play(() => {
    (steward, ann) = (signed_in("steward"), joined("ann"))
    (_, cap) = (wanted_item(steward, "Flask", [copy ann]), list_item(steward, "Cap"))
    give_full_notice(steward)
    tab = steward.open_tab("/desk?job=draw")
    tab.click("Run the draw")
    run_draw(steward, 1)
    ann.send(Server.entries.enter(cap))
    wait(20s)
    tab.click("Draw now")
    expect tab.screen().contains("this has changed since you opened it")
      and status_of(steward, cap) is :free
  })
}

test "the results say that an item went back to its owner, but not who that is" {
  play(() => {
    steward = signed_in("steward")
    flask = list_item(steward, "Flask")
    joined("zelda").send(Server.claims.make(flask, "A dent"))
    uphold_claim(steward, flask, "zelda")
    tab = joined("bo").open_tab("/results")
    expect texts(tab, "h1, aside h2, aside a")
      == ["No draw has been run yet", "Back with their owners", "Flask"]
    tab.click("Flask")
    expect tab.is_visible("Returned to its owner.") and not tab.screen().contains("zelda")
  })
}

test "just the eight latest returns are listed, newest first, though their owner's card has all" {
  play(() => {
    (sue, ann, bo) = new_club()
    for number in 4..=9 { _ = list_item(sue, "Sock {number}") }
    for number in 1..=9 { bo.send(Server.claims.make(number, "A dent")) }
    for number in [9, 1, 2, 3, 4, 5, 6, 7, 8] {
      uphold_claim(sue, number, "bo")
      wait(1m)
    }

    expect texts(ann.open_tab("/results"), "aside :is(h2, small)") == [
      "Back with their owners",
      "No. 8",
      "No. 7",
      "No. 6",
      "No. 5",
      "No. 4",
      "No. 3",
      "No. 2",
      "No. 1",
    ]
    card = bo.open_tab("/card")
    expect texts(card, ".tally") == ["9"]
    for number in 1..=9 {
      expect card.screen().contains("Ask the steward for No. {number}.")
    }
  })
}

test "the results call the winner and the steward by their current names" {
  play(() => {
    (sue, ann, bo) = new_club()
    give_full_notice(sue)
    run_draw(sue, 1)
    take_name(ann, "Ann Lee")
    take_name(sue, "Sue Marsh")
    tab = bo.open_tab("/results")
    expect tab.is_visible("Cap goes to Ann Lee") and tab.screen().contains("Sue Marsh drew 1 item.")
    tab.visit("/items/1")
    expect tab.is_visible("Won by Ann Lee.")
  })
}

test "an item that was held over isn't shown with the winner of a later draw" {
  play(() => {
    (steward, ann, bo) = (signed_in("steward"), joined("ann"), joined("bo"))
    (flask, _) = (wanted_item(steward, "Flask", [copy ann]), wanted_item(steward, "Cap", [ann]))
    bo.send(Server.claims.make(flask, "Blue tape"))
    give_full_notice(steward)
    run_draw(steward, 1)
    reject_claim(steward, flask, "bo")
    run_draw(steward, 2)
    expect texts(bo.open_tab("/results?draw=1"), "aside section")[0]
      == "Held over from this draw Flask No. 1"
  })
}

// What can become of the item that a draw held over, and of the club around it.
type Later =
  | drawn
  | returned
  | removed
  | entry_withdrawn
  | entrant_leaves
  | entrant_promoted
  | new_season

// Leaves out the recent returns and the list of draws, which are about the club today.
fn record_of_first_draw(reader: TestClient) -> List<Text> {
  tab = reader.open_tab("/results?draw=1")
  shown = texts(tab, "hgroup, .chart, aside section:first-child")
  marks = [".dots .had-won", ".dots .winner"].map(dot => Text("{tab.count(css(dot))} of {dot}"))
  tab.close()
  shown + marks
}

test "a draw's results read the same whatever happens afterward" {
  play(() => {
    (steward, ann, bo) = (signed_in("steward"), joined("ann"), joined("bo"))
    flask = wanted_item(steward, "Flask", [copy ann])
    _ = wanted_item(steward, "Cap", [copy ann, copy bo])
    bo.send(Server.claims.make(flask, "Blue tape"))
    give_full_notice(steward)
    run_draw(steward, 1)
    as_printed = record_of_first_draw(bo)

    later = each(Later.all)
    if later is not :returned { reject_claim(steward, flask, "bo") }
    match later {
      :drawn => run_draw(steward, 2)
      :returned => uphold_claim(steward, flask, "bo")
      :removed => steward.send(Server.items.remove(flask, Seen.of(listing("Flask"))))
      :entry_withdrawn => ann.send(Server.entries.withdraw(flask))
      :entrant_leaves => disable(steward, "ann")
      :entrant_promoted => helpers.give_role(steward, "ann", :steward)
      :new_season => steward.send(Server.seasons.begin(Seen.of(1), "Summer"))
    }

    wait(72h)
    expect record_of_first_draw(bo) == as_printed
  })
}

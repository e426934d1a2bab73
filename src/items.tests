import test_tabs { css }
import unicode
import server/scenarios { checkpoint, kill, move_clock, start, wait }
import ./account { joined, signed_in }
import ./helpers {
  day, entrant_names, give_notice, give_role, list_item, listing, new_club, notice_day,
  reject_claim, status_of, texts, wanted_item,
}
import ./mail_helpers { mail_to }
import ./main { play }
import ./claims
import ./chart

with scenarios

test "a member can't list or edit an item, or read its hidden detail" {
  play(() => {
    (ann, flask) = (joined("ann"), list_item(signed_in("steward"), "Flask"))
    change = Edit.of(listing("Flask"), listing("Mug"))
    expect list_item(ann, "Cap") fails e and e.kind is :forbidden
    expect ann.send(Server.items.update(flask, change)) fails e and e.kind is :forbidden
    expect ann.send(Server.items.as_listed(flask)) fails e and e.kind is :forbidden
  })
}

test "an item may have been found today, but not tomorrow" {
  play(() => {
    steward = signed_in("steward")
    expect list_item(steward, "Cap", found_on: "2027-03-02") fails e
      and e.message == "That day hasn't come yet."
    expect list_item(steward, "Cap", found_on: "2027-03-01") == 1
  })
}

test "a correction isn't refused for a found day that the server's clock has gone back behind" {
  play(() => {
    steward = signed_in("steward")
    (cap, was) =
      (list_item(steward, "Cap", found_on: "2027-03-01"), listing("Cap", found_on: "2027-03-01"))
    move_clock(-10h)
    moved = Listing { ..was, place: "Slipway" }
    expect steward.send(Server.items.update(cap, Edit.of(was, moved))) == moved
  })
}

const too_early = "Give a day from 1 January 2000 on."
const not_one_line = "Keep it to one line, with no tabs or other control characters."

test "nonsense is refused with its field, in a new listing or a correction, and nothing is saved" {
  (bad, field, reason) = each(
    (listing("Cap", found_on: "0026-12-01"), "found_on", too_early),
    (listing("Cap", found_on: "1999-12-31"), "found_on", too_early),
    (listing("Wool\nhat"), "title", not_one_line),
    (Listing { ..listing("Cap"), place: "Do\u{0}ck" }, "place", not_one_line),
  )
  play(() => {
    (sue, _, _) = new_club()
    expect sue.send(Server.items.add(bad)) fails e and e.message == reason and e.field == field
    correcting = Server.items.update(1, Edit.of(listing("Cap"), Listing { ..bad, detail: "Red" }))
    expect sue.send(correcting) fails e and e.message == reason and e.field == field
    expect sue.send(Server.items.as_listed(1)) == listing("Cap")

    hat = Listing { ..listing("Inês's hat 🚣", found_on: "2000-01-01"), detail: "Red\nFrayed" }
    expect sue.send(Server.items.add(hat)) == 4 and sue.send(Server.items.as_listed(4)) == hat
  })
}

// The rule shares `is_one_line` with the code, so this checks that against Unicode's own tables.
test "just the control characters and line breaks are kept out of a title or a place" {
  for code in 0..0x10000 {
    character = Char.of(u32(code)) else continue
    is_kept_out = ["Cc", "Zl", "Zp"].has(unicode.category(character).label)
    expect state.is_one_line("A{character}cap") == not is_kept_out
  }

  expect state.is_one_line("Inês's hat 🚣\u{200d}♀\u{fe0f}")
}

test "an edit from a screen that's behind doesn't undo another" {
  play(() => {
    steward = signed_in("steward")
    flask = list_item(steward, "Flask")
    corrected = Listing { ..listing("Flask"), detail: "Two dents" }
    _ = steward.send(Server.items.update(flask, Edit.of(listing("Flask"), corrected)))
    late = Server.items.update(flask, Edit.of(listing("Flask"), listing("Mug")))
    expect steward.send(late) fails e and e.code == "changed_elsewhere"
    expect steward.send(Server.items.as_listed(flask)) == corrected
  })
}

test "an item is listed once, even if it's sent again after the server is killed" {
  play(() => {
    steward = signed_in("steward")
    same_call = steward.with_header("idempotency-key", "k1")
    expect list_item(same_call, "Flask") == 1
    kill()
    start([])
    expect list_item(same_call, "Flask") == 1
    expect list_item(steward, "Cap") == 2
  })
}

test "the steward can take an item off the chart, but not while it's claimed" {
  play(() => {
    (steward, ann) = (signed_in("steward"), joined("ann"))
    flask = list_item(steward, "Flask")
    removing = Server.items.remove(flask, Seen.of(listing("Flask")))
    ann.send(Server.claims.make(flask, "A dent"))
    expect steward.send(removing) fails e and e.message.contains("Decide their claim first.")
    ann.send(Server.claims.withdraw(flask))
    expect ann.send(removing) fails e and e.kind is :forbidden
    steward.send(removing)
    expect ann.send(Server.chart.lines()).is_empty()

    editing = Server.items.update(flask, Edit.of(listing("Flask"), listing("Mug")))
    expect steward.send(editing) fails e and e.message == "That item has been taken off the chart."
  })
}

test "a claimant who becomes a steward can correct a listing, but not its hidden detail" {
  play(() => {
    (sue, ann) = (signed_in("steward"), joined("ann"))
    flask = list_item(sue, "Flask")
    ann.send(Server.claims.make(flask, "A red lid"))
    give_role(sue, "ann", :steward)
    rewritten = Listing { ..listing("Steel flask"), detail: "A red lid" }
    for is_withdrawn in [false, true] {
      if is_withdrawn { ann.send(Server.claims.withdraw(flask)) }
      expect ann.send(Server.items.update(flask, Edit.of(listing("Flask"), rewritten))) fails e
        and e.message.contains("another steward has to change its hidden detail")
      expect sue.send(Server.items.as_listed(flask)) == listing("Flask")
    }

    _ = ann.send(Server.items.update(flask, Edit.of(listing("Flask"), listing("Steel flask"))))
    corrected = Listing { ..listing("Steel flask"), detail: "A dent in the base" }
    _ = sue.send(Server.items.update(flask, Edit.of(listing("Steel flask"), corrected)))
    expect sue.send(Server.items.as_listed(flask)) == corrected
  })
}

test "only a new title or kind ends a notice, and only once the steward has agreed" {
  was = listing("Flask")
  (now, ends_notice) = each(
    (Listing { ..was, title: "Steel flask" }, true),
    (Listing { ..was, kind: :flask }, true),
    (Listing { ..was, place: "Slipway" }, false),
    (Listing { ..was, found_on: day("2027-01-01") }, false),
    (Listing { ..was, detail: "Two dents" }, false),
  )
  play(() => {
    (sue, ann, bo) = (signed_in("steward"), joined("ann"), joined("bo"))
    (flask, cap) = (wanted_item(sue, "Flask", [copy ann]), list_item(sue, "Cap"))
    bo.send(Server.claims.make(flask, "A dent"))
    give_notice(sue)
    wait(each(0s, 400h))
    if ends_notice {
      expect sue.send(Server.items.update(flask, Edit.of(was, now))) fails e
        and e.code == "ends_notice"
      expect sue.send(Server.items.as_listed(flask)) == was
    }

    for change in [Edit.of(was, now), Edit.of(now, was)] {
      _ = sue.send(Server.items.update(flask, change, may_end_notice: true))
      expect notice_day(ann, flask) == if ends_notice { none } else { some(day("2027-03-01")) }
    }

    expect notice_day(ann, cap) == day("2027-03-01")
    expect entrant_names(ann, flask) == ["ann"] and status_of(bo, flask) is :on_hold
  })
}

// ## Through the page

test "the steward is warned before a correction ends a notice, and may back out" with test_tabs {
  play(() => {
    (sue, ann) = (signed_in("steward"), joined("ann"))
    flask = wanted_item(sue, "Flask", [copy ann])
    give_notice(sue)
    wait(216h)
    desk = sue.open_tab("/items/1")
    desk.type("Where it was found", "Slipway")
    desk.type("Hidden detail", "Two dents")
    desk.click("Save")
    moved = Listing { ..listing("Flask"), place: "Slipway", detail: "Two dents" }
    expect sue.send(Server.items.as_listed(flask)) == moved

    desk.type("What it is", "Steel flask")
    desk.click("Save")
    expect desk.is_visible("End this item's notice?")
    desk.click("Don't save")
    expect sue.send(Server.items.as_listed(flask)) == moved
    expect notice_day(ann, flask) == day("2027-03-01")

    desk.click("Save")
    desk.click("Save and end it")
    expect texts(desk, "h1") == ["Steel flask"]
    expect notice_day(ann, flask) is none and entrant_names(ann, flask) == ["ann"]

    // There's no notice left to warn her about.
    desk.type("What it is", "Flask")
    desk.click("Save")
    expect sue.send(Server.items.as_listed(flask)) == moved and notice_day(ann, flask) is none

    since = checkpoint()
    give_notice(sue)
    wait(1m)
    for name in ["steward", "ann"] {
      expect mail_to(name, since) is [mail] and mail.contains("drawn from 24 March 2027")
    }
  })
}

test "a correction that's made while the steward reads that warning isn't undone" with test_tabs {
  play(() => {
    sue = signed_in("steward")
    flask = list_item(sue, "Flask")
    give_notice(sue)
    desk = sue.open_tab("/items/1")
    desk.type("What it is", "Steel flask")
    desk.click("Save")
    moved = Listing { ..listing("Flask"), place: "Slipway" }
    _ = sue.send(Server.items.update(flask, Edit.of(listing("Flask"), moved)))
    wait(each(0s, 20s))
    desk.click("Save and end it")
    expect sue.send(Server.items.as_listed(flask)) == moved
    expect notice_day(sue, flask) == day("2027-03-01")

    desk.click("Save")
    desk.click("Save and end it")
    expect sue.send(Server.items.as_listed(flask)) == Listing { ..moved, title: "Steel flask" }
  })
}

test "the steward is warned before she takes off an item whose wait isn't over" with test_tabs {
  days_since_notice: Int? = each(none, 13, 14)
  play(() => {
    sue = signed_in("steward")
    bag = list_item(sue, "Bag")
    if days_since_notice is some(days) {
      give_notice(sue)
      wait(24h * days)
    }

    desk = sue.open_tab("/items/1")
    desk.click("Take off the chart")
    expect desk.has_text(css("dialog"), "Its owner hasn't had full notice.")
      == (days_since_notice != 14)
    desk.click("Take it off")
    expect status_of(sue, bag) is :removed and texts(desk, ".callout").is_empty()
  })
}

test "an item that's corrected while the steward is confirming isn't taken off" with test_tabs {
  play(() => {
    ((sue, _, _), bag) = (new_club(), helpers.bag)
    desk = sue.open_tab("/items/{bag}")
    desk.click("Take off the chart")
    moved = Listing { ..listing("Bag"), place: "Slipway" }
    _ = sue.send(Server.items.update(bag, Edit.of(listing("Bag"), moved)))

    // The page stops her itself once it has had the change, and until then the server does.
    (delay, words) = each((20s, "since you opened it"), (0s, "since you saw it"))
    wait(delay)
    desk.click("Take it off")
    expect desk.screen().contains("this has changed {words}")
    expect status_of(sue, bag) is :free
  })
}

test "the steward lists an item, and is told of a date that can't be right" with test_tabs {
  play(() => {
    steward = signed_in("steward")
    tab = steward.open_tab("/desk?job=listing")
    expect tab.value("When it was found") == "2027-03-01"
    tab.type("What it is", "Flask")
    tab.type("Kind", "Flask or mug")
    tab.type("Where it was found", "Dock")
    tab.type("When it was found", "2027-12-19")
    tab.type("Hidden detail", "A dent")
    tab.click("List it")
    expect tab.is_visible("That day hasn't come yet.")
    tab.type("When it was found", "2027-02-19")
    tab.click("List it")
    expect tab.is_visible("Listed as No. 1. Write that on its tag.")
      and tab.value("What it is") == ""
    expect steward.send(Server.items.as_listed(1)) == Listing { ..listing("Flask"), kind: :flask }
  })
}

test "the reason that a listing is refused is beside its field" with test_tabs {
  (label, typed, reason) = each(
    ("When it was found", "1999-12-31", too_early),
    ("When it was found", "0026-12-01", "Enter the year in full."),  // Stet's form stops this one.
    ("What it is", "Wool\that", not_one_line),
    ("Where it was found", "Boat\tshed", not_one_line),
  )
  (screen, button) = each(("/desk?job=listing", "List it"), ("/items/1", "Save"))
  play(() => {
    (sue, _, _) = new_club()
    tab = sue.open_tab(screen)
    tab.type("Kind", "Flask or mug")
    for other in ["What it is", "Where it was found", "Hidden detail"] { tab.type(other, "Red") }
    tab.type(label, typed)
    tab.click(button)
    expect texts(tab, ".pairs > div").has("{label} {reason}")
    expect sue.send(Server.chart.lines()).map(line => line.title) == ["Cap", "Flask", "Bag"]
  })
}

test "an item's page names its entrants, and only the steward's has its listing" with test_tabs {
  play(() => {
    (steward, ann) = (signed_in("steward"), joined("ann"))
    _ = wanted_item(steward, "Flask", [joined("bo"), copy ann])
    (desk, tab) = (steward.open_tab("/items/1"), ann.open_tab("/"))
    expect desk.value("Hidden detail") == "A dent"
    desk.type("Where it was found", "Slipway")
    desk.click("Save")

    tab.click("Flask")
    expect texts(tab, "dd") == ["10", "Feb 19, 2027", "Slipway"]
    expect texts(tab, ".agate li") == ["bo", "ann"] and not tab.screen().contains("Hidden detail")

    desk.click("Take off the chart")
    desk.click("Take it off")
    expect desk.is_visible("Taken off the chart by the steward.")
  })
}

test "a steward whose claim was rejected is told who can change the detail, and saves the rest"
    with test_tabs {
  play(() => {
    (sue, ann) = (signed_in("steward"), joined("ann"))
    flask = list_item(sue, "Flask")
    ann.send(Server.claims.make(flask, "A red lid"))
    reject_claim(sue, flask, "ann")
    give_role(sue, "ann", :steward)
    tab = ann.open_tab("/items/1")
    tab.type("What it is", "Steel flask")
    tab.type("Hidden detail", "A red lid")
    tab.click("Save")
    expect tab.screen().contains("another steward has to change its hidden detail")
    expect sue.send(Server.items.as_listed(flask)) == listing("Flask")

    tab.type("Hidden detail", "A dent")
    tab.click("Save")
    expect sue.send(Server.items.as_listed(flask)) == listing("Steel flask")
  })
}

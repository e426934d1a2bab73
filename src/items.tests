import test_tabs
import server/scenarios { kill, start }
import ./account { joined, signed_in }
import ./helpers { give_role, list_item, listing, reject_claim, texts, wanted_item }
import ./main { play }
import ./claims
import ./chart

with scenarios

test "a member can't list or edit an item, or read its hidden detail" {
  play(() => {
    (ann, flask) = (joined("ann"), list_item(signed_in("steward"), "Flask"))
    change = Edit.of(listing("Flask"), listing("Mug"))
    expect list_item(ann, "Cap") fails e and e.kind is :forbidden
    expect ann.send(Server.items.update(flask, change)) fails e and e.kind is :forbidden
    expect ann.send(Server.items.as_listed(flask)) fails e and e.kind is :forbidden
  })
}

test "an item may have been found today, but not tomorrow" {
  play(() => {
    steward = signed_in("steward")
    expect list_item(steward, "Cap", found_on: "2027-03-02") fails e
      and e.message == "That day hasn't come yet."
    expect list_item(steward, "Cap", found_on: "2027-03-01") == 1
  })
}

test "an edit from a screen that's behind doesn't undo another" {
  play(() => {
    steward = signed_in("steward")
    flask = list_item(steward, "Flask")
    corrected = Listing { ..listing("Flask"), detail: "Two dents" }
    _ = steward.send(Server.items.update(flask, Edit.of(listing("Flask"), corrected)))
    late = Server.items.update(flask, Edit.of(listing("Flask"), listing("Mug")))
    expect steward.send(late) fails e and e.code == "changed_elsewhere"
    expect steward.send(Server.items.as_listed(flask)) == corrected
  })
}

test "an item is listed once, even if it's sent again after the server is killed" {
  play(() => {
    steward = signed_in("steward")
    same_call = steward.with_header("idempotency-key", "k1")
    expect list_item(same_call, "Flask") == 1
    kill()
    start([])
    expect list_item(same_call, "Flask") == 1
    expect list_item(steward, "Cap") == 2
  })
}

test "the steward can take an item off the chart, but not while it's claimed" {
  play(() => {
    (steward, ann) = (signed_in("steward"), joined("ann"))
    flask = list_item(steward, "Flask")
    removing = Server.items.remove(flask, Seen.of(listing("Flask")))
    ann.send(Server.claims.make(flask, "A dent"))
    expect steward.send(removing) fails e and e.message.contains("Decide their claim first.")
    ann.send(Server.claims.withdraw(flask))
    expect ann.send(removing) fails e and e.kind is :forbidden
    steward.send(removing)
    expect ann.send(Server.chart.lines()).is_empty()

    editing = Server.items.update(flask, Edit.of(listing("Flask"), listing("Mug")))
    expect steward.send(editing) fails e and e.message == "That item has been taken off the chart."
  })
}

test "a claimant who becomes a steward can correct a listing, but not its hidden detail" {
  play(() => {
    (sue, ann) = (signed_in("steward"), joined("ann"))
    flask = list_item(sue, "Flask")
    ann.send(Server.claims.make(flask, "A red lid"))
    give_role(sue, "ann", :steward)
    rewritten = Listing { ..listing("Steel flask"), detail: "A red lid" }
    for is_withdrawn in [false, true] {
      if is_withdrawn { ann.send(Server.claims.withdraw(flask)) }
      expect ann.send(Server.items.update(flask, Edit.of(listing("Flask"), rewritten))) fails e
        and e.message.contains("another steward has to change its hidden detail")
      expect sue.send(Server.items.as_listed(flask)) == listing("Flask")
    }

    _ = ann.send(Server.items.update(flask, Edit.of(listing("Flask"), listing("Steel flask"))))
    corrected = Listing { ..listing("Steel flask"), detail: "A dent in the base" }
    _ = sue.send(Server.items.update(flask, Edit.of(listing("Steel flask"), corrected)))
    expect sue.send(Server.items.as_listed(flask)) == corrected
  })
}

// ## Through the page

test "the steward lists an item, and is told of a date that can't be right" with test_tabs {
  play(() => {
    steward = signed_in("steward")
    tab = steward.open_tab("/desk?job=listing")
    expect tab.value("When it was found") == "2027-03-01"
    tab.type("What it is", "Flask")
    tab.type("Kind", "Flask or mug")
    tab.type("Where it was found", "Dock")
    tab.type("When it was found", "2027-12-19")
    tab.type("Hidden detail", "A dent")
    tab.click("List it")
    expect tab.is_visible("That day hasn't come yet.")
    tab.type("When it was found", "2027-02-19")
    tab.click("List it")
    expect tab.is_visible("Listed as No. 1. Write that on its tag.")
      and tab.value("What it is") == ""
    expect steward.send(Server.items.as_listed(1)) == Listing { ..listing("Flask"), kind: :flask }
  })
}

test "an item's page names its entrants, and only the steward's has its listing" with test_tabs {
  play(() => {
    (steward, ann) = (signed_in("steward"), joined("ann"))
    _ = wanted_item(steward, "Flask", [joined("bo"), copy ann])
    (desk, tab) = (steward.open_tab("/items/1"), ann.open_tab("/"))
    expect desk.value("Hidden detail") == "A dent"
    desk.type("Where it was found", "Slipway")
    desk.click("Save")

    tab.click("Flask")
    expect texts(tab, "dd") == ["10", "Feb 19, 2027", "Slipway"]
    expect texts(tab, ".agate li") == ["bo", "ann"] and not tab.screen().contains("Hidden detail")

    desk.click("Take off the chart")
    desk.click("Take it off")
    expect desk.is_visible("Taken off the chart by the steward.")
  })
}

test "a steward whose claim was rejected is told who can change the detail, and saves the rest"
    with test_tabs {
  play(() => {
    (sue, ann) = (signed_in("steward"), joined("ann"))
    flask = list_item(sue, "Flask")
    ann.send(Server.claims.make(flask, "A red lid"))
    reject_claim(sue, flask, "ann")
    give_role(sue, "ann", :steward)
    tab = ann.open_tab("/items/1")
    tab.type("What it is", "Steel flask")
    tab.type("Hidden detail", "A red lid")
    tab.click("Save")
    expect tab.screen().contains("another steward has to change its hidden detail")
    expect sue.send(Server.items.as_listed(flask)) == listing("Flask")

    tab.type("Hidden detail", "A dent")
    tab.click("Save")
    expect sue.send(Server.items.as_listed(flask)) == listing("Steel flask")
  })
}

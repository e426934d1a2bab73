import server/scenarios { kill, start }
import ./account { joined, signed_in }
import ./helpers { list_item, listing }
import ./main { play }
import ./claims
import ./chart

with scenarios

test "a member can't list or edit an item, or read its hidden detail" {
  play(() => {
    (ann, flask) = (joined("ann"), list_item(signed_in("steward"), "Flask"))
    change = Edit.of(listing("Flask"), listing("Mug"))
    expect list_item(ann, "Cap") fails e and e.kind is :forbidden
    expect ann.send(Server.items.update(flask, change)) fails e and e.kind is :forbidden
    expect ann.send(Server.items.as_listed(flask)) fails e and e.kind is :forbidden
  })
}

test "an item may have been found today, but not tomorrow" {
  play(() => {
    steward = signed_in("steward")
    expect list_item(steward, "Cap", found_on: "2027-03-02") fails e
      and e.message == "That day hasn't come yet."
    expect list_item(steward, "Cap", found_on: "2027-03-01") == 1
  })
}

test "an edit from a screen that's behind doesn't undo another" {
  play(() => {
    steward = signed_in("steward")
    flask = list_item(steward, "Flask")
    corrected = Listing { ..listing("Flask"), detail: "Two dents" }
    _ = steward.send(Server.items.update(flask, Edit.of(listing("Flask"), corrected)))
    late = Server.items.update(flask, Edit.of(listing("Flask"), listing("Mug")))
    expect steward.send(late) fails e and e.code == "changed_elsewhere"
    expect steward.send(Server.items.as_listed(flask)) == corrected
  })
}

test "an item is listed once, even if it's sent again after the server is killed" {
  play(() => {
    steward = signed_in("steward")
    same_call = steward.with_header("idempotency-key", "k1")
    expect list_item(same_call, "Flask") == 1
    kill()
    start([])
    expect list_item(same_call, "Flask") == 1
    expect list_item(steward, "Cap") == 2
  })
}

test "the steward can take an item off the chart, but not while it's claimed" {
  play(() => {
    (steward, ann) = (signed_in("steward"), joined("ann"))
    flask = list_item(steward, "Flask")
    removing = Server.items.remove(flask, Seen.of(listing("Flask")))
    ann.send(Server.claims.make(flask, "A dent"))
    expect steward.send(removing) fails e and e.message.contains("Decide their claim first.")
    ann.send(Server.claims.withdraw(flask))
    expect ann.send(removing) fails e and e.kind is :forbidden
    steward.send(removing)
    expect ann.send(Server.chart.lines()).is_empty()

    editing = Server.items.update(flask, Edit.of(listing("Flask"), listing("Mug")))
    expect steward.send(editing) fails e and e.message == "That item has been taken off the chart."
  })
}

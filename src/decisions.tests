import test_tabs { BrowserTab }
import server/scenarios { kill, start, wait }
import ./account { joined, signed_in }
import ./claims
import ./entries
import ./handovers
import ./helpers {
  case_on, entrant_names, give_full_notice, give_role, list_item, reject_claim, run_draw, status_of,
  texts, uphold_claim, wanted_item,
}
import ./main { play }
import ./people { id_of, invited }
import ./roles { Role }

with scenarios

test "a rejected claim puts the item back with its entries, and can't be made again" {
  play(() => {
    (steward, ann, bo) = (signed_in("steward"), joined("ann"), joined("bo"))
    flask = list_item(steward, "Flask")
    for member in [copy ann, bo] { member.send(Server.entries.enter(flask)) }
    ann.send(Server.claims.make(flask, "Blue tape"))
    reject_claim(steward, flask, "ann")
    expect status_of(steward, flask) is :free and entrant_names(ann, flask) == ["ann", "bo"]
    expect ann.send(Server.claims.make(flask, "A dent")) fails e
      and e.message == "Your claim was rejected. Speak to the steward."
  })
}

test "rejecting one of two claims leaves the item on hold" {
  play(() => {
    steward = signed_in("steward")
    flask = list_item(steward, "Flask")
    for name in ["ann", "bo"] { joined(name).send(Server.claims.make(flask, "Blue tape")) }
    reject_claim(steward, flask, "ann")
    expect status_of(steward, flask) is :on_hold
    expect uphold_claim(steward, flask, "ann") fails e and e.message == "That claim is rejected."
  })
}

test "returning an item rejects its other claims, and closes it to every answer" {
  play(() => {
    (steward, ann, bo, cy) = (signed_in("steward"), joined("ann"), joined("bo"), joined("cy"))
    (flask, cap) = (list_item(steward, "Flask"), list_item(steward, "Cap"))
    ann.send(Server.claims.make(flask, "A dent"))
    for number in [flask, cap] { bo.send(Server.claims.make(number, "Blue tape")) }
    uphold_claim(steward, flask, "ann")
    expect ann.send(Server.claims.mine()).map(own => own.status.name) == ["upheld"]
    expect bo.send(Server.claims.mine()).map(own => own.status.name) == ["open", "rejected"]
    expect status_of(cy, flask) is :returned
    for call in [Server.entries.enter(flask), Server.claims.make(flask, "A dent")] {
      expect cy.send(call) fails e and e.message == "That item has gone back to its owner."
    }
  })
}

test "a decision is refused if a rival's claim has come, or the claim has been withdrawn" {
  play(() => {
    (steward, ann, bo) = (signed_in("steward"), joined("ann"), joined("bo"))
    flask = list_item(steward, "Flask")
    ann.send(Server.claims.make(flask, "A dent"))
    upholding = Server.decisions.uphold(case_on(steward, flask), id_of(steward, "ann"))
    if each(true, false) {
      bo.send(Server.claims.make(flask, "A dent by the lid"))
    } else {
      ann.send(Server.claims.withdraw(flask))
    }

    expect steward.send(upholding) fails e and e.message.contains("Read them again")
  })
}

test "the steward reopens a claim that she rejected by mistake" {
  play(() => {
    steward = signed_in("steward")
    flask = list_item(steward, "Flask")
    joined("ann").send(Server.claims.make(flask, "A dent"))
    reject_claim(steward, flask, "ann")
    steward.send(Server.decisions.reopen(case_on(steward, flask), id_of(steward, "ann")))
    expect status_of(steward, flask) is :on_hold
  })
}

test "the steward reopens a withdrawn claim, which has the same words and holds the item again"
    with test_tabs {
  play(() => {
    (sue, bo) = (signed_in("steward"), joined("bo"))
    flask = wanted_item(sue, "Flask", [joined("cy")])
    bo.send(Server.claims.make(flask, "It has a dent"))
    bo.send(Server.claims.withdraw(flask))
    desk = sue.open_tab("/desk")
    desk.click("Claimed, and back in the draw (1)")
    desk.click("Reopen bo's claim on Flask")
    expect texts(desk, "blockquote") == ["A dent", "It has a dent"]
    expect entrant_names(sue, flask) == ["cy"]
    give_full_notice(sue)
    expect run_draw(sue, 1) fails e and e.message.starts_with("There's nothing to draw")

    desk.click("Return it: bo's claim on Flask")
    desk.click("Yes, it's theirs")
    expect bo.send(Server.claims.mine())[0].status is :upheld
  })
}

test "a withdrawn claim isn't reopened by its claimant, by an open rival, or once the item has gone" {
  play(() => {
    (sue, ann, bo) = (signed_in("steward"), joined("ann"), joined("bo"))
    flask = list_item(sue, "Flask")
    for member in [copy ann, copy bo] { member.send(Server.claims.make(flask, "A dent")) }
    bo.send(Server.claims.withdraw(flask))
    reopening = Server.decisions.reopen(case_on(sue, flask), id_of(sue, "bo"))
    expect bo.send(reopening) fails e and e.message == "That's only for the steward."
    for name in ["ann", "bo"] { give_role(sue, name, :steward) }
    for claimant in [ann, bo] {
      expect claimant.send(reopening) fails e and e.message.contains("another steward")
    }

    uphold_claim(sue, flask, "ann")
    expect sue.send(reopening) fails e and e.message == "That item has gone back to its owner."
  })
}

test "a claimant decides neither their claim nor a rival's, even after becoming a steward" {
  play(() => {
    (steward, ann, bo) = (signed_in("steward"), joined("ann"), joined("bo"))
    (flask, ann_id) = (list_item(steward, "Flask"), id_of(steward, "ann"))
    for member in [copy ann, bo] { member.send(Server.claims.make(flask, "A dent")) }
    seen = case_on(steward, flask)
    expect ann.send(Server.decisions.cases()) fails e and e.kind is :forbidden
    expect ann.send(Server.decisions.uphold(seen, ann_id)) fails e and e.kind is :forbidden

    steward.send(Server.people.set_role(ann_id, :steward))
    expect uphold_claim(ann, flask, "ann") fails e and e.message.contains("another steward")
    expect reject_claim(ann, flask, "bo") fails e and e.message.contains("another steward")
  })
}

// ## Through the page

test "the desk sets each claim beside the hidden detail, and counts those that are open"
    with test_tabs {
  play(() => {
    (steward, ann, bo) = (signed_in("steward"), joined("ann"), joined("bo"))
    (_, flask) = (list_item(steward, "Cap"), list_item(steward, "Flask"))
    bo.send(Server.claims.make(flask, "Blue tape"))
    ann.send(Server.claims.make(flask, "It's dented"))
    tab = steward.open_tab("/desk")
    expect texts(tab, "article h2 a, blockquote") == ["Flask", "A dent", "Blue tape", "It's dented"]
    expect texts(tab, ".tally") == ["2", "2", "2"]  // The last counts the items that need notice.

    tab.click("Reject bo's claim on Flask")
    expect texts(tab, ".tally") == ["1", "1", "2"]
    tab.click("Reopen bo's claim on Flask")
    expect texts(tab, ".tally") == ["2", "2", "2"]
    tab.click("Return it: ann's claim on Flask")
    tab.click("Yes, it's theirs")
    expect tab.is_visible("No claims are waiting for you.")
    expect ann.send(Server.claims.mine())[0].status is :upheld
  })
}

// ## Claims by someone who has been a steward

const warning = "Has been a steward, and may have seen the detail"

// Whether each claim that the desk shows has the warning.
fn marks_on(desk: BrowserTab) -> List<Bool> {
  texts(desk, ".statements > div").map(statement => statement.contains(warning))
}

test "a former steward's claim is accepted and marked, even after a restart" with test_tabs {
  play(() => {
    (sue, ann, bo) = (signed_in("steward"), joined("ann"), joined("bo"))
    flask = list_item(sue, "Flask")
    for role in [Role.steward, :member] { give_role(sue, "ann", role) }
    for member in [ann, bo] { member.send(Server.claims.make(flask, "A dent")) }
    desk = sue.open_tab("/desk")
    expect marks_on(desk) == [true, false]
    kill()
    start([])
    desk.reload()
    expect marks_on(desk) == [true, false]

    owner: Text = each("ann", "bo")
    uphold_claim(sue, flask, owner)
    expect sue.send(Server.handovers.list()).map(parcel => parcel.keeper) == [owner]
  })
}

type Turn = promote | demote | disable_and_enable

test "a claim is marked exactly when its claimant has been a steward, before it or since"
    with test_tabs {
  set_time_limit(5m)
  play(() => {
    sue = signed_in("steward")
    flask = list_item(sue, "Flask")

    // Her first invitation is lost, and she may have been a steward while it was out.
    sue.send(Server.people.invite("ann", "ann@example.com"))
    var has_served = each(false, true)
    if has_served { give_role(sue, "ann", :steward) }
    give_role(sue, "ann", :member)
    wait(1m)
    (ann, ann_id) = invited("ann")
    ann.send(Server.claims.make(flask, "A dent"))

    desk = sue.open_tab("/desk")
    expect marks_on(desk) == [has_served]
    for turn in [each(Turn.all), each(Turn.all)] {
      match turn {
        :promote => give_role(sue, "ann", :steward)
        :demote => give_role(sue, "ann", :member)
        :disable_and_enable => for is_disabled in [true, false] {
          sue.send(Server.people.set_disabled(ann_id, is_disabled, may_restore_steward: true))
        }
      }

      if turn is :promote { has_served = true }
      desk.reload()
      expect marks_on(desk) == [has_served]
    }
  })
}

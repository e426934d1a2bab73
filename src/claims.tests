import test_tabs
import server/scenarios
import ./account { joined, signed_in }
import ./helpers {
  entrant_names, give_role, list_item, new_club, reject_claim, status_of, texts, wanted_item,
}
import ./main { play }
import ./entries
import ./chart

with scenarios

test "an item is on hold until its last claim is withdrawn, and keeps its entries" {
  play(() => {
    (steward, ann, bo) = (signed_in("steward"), joined("ann"), joined("bo"))
    flask = list_item(steward, "Flask")
    ann.send(Server.entries.enter(flask))
    for member in [copy ann, copy bo] { member.send(Server.claims.make(flask, "A dent")) }
    ann.send(Server.claims.withdraw(flask))
    expect status_of(steward, flask) is :on_hold and status_of(bo, flask) is :on_hold
    expect status_of(ann, flask) is :free
    bo.send(Server.claims.withdraw(flask))
    expect status_of(steward, flask) is :free and entrant_names(ann, flask) == ["ann"]
  })
}

test "a member sees and withdraws only their own claim" {
  play(() => {
    (ann, bo, flask) = (joined("ann"), joined("bo"), list_item(signed_in("steward"), "Flask"))
    ann.send(Server.claims.make(flask, "Blue tape"))
    expect bo.send(Server.claims.mine()).is_empty()
    expect bo.send(Server.claims.withdraw(flask)) fails e
      and e.message == "You have no open claim on that item."
    expect ann.send(Server.claims.mine())
      == [OwnClaim { number: flask, title: "Flask", description: "Blue tape", status: :open }]
  })
}

test "a claimant can't claim again, or enter until they withdraw, though others can enter" {
  play(() => {
    (ann, bo, flask) = (joined("ann"), joined("bo"), list_item(signed_in("steward"), "Flask"))
    ann.send(Server.claims.make(flask, "Blue tape"))
    expect ann.send(Server.entries.enter(flask)) fails e and e.kind is :forbidden
    expect ann.send(Server.claims.make(flask, "Red tape")) fails e and e.kind is :forbidden
    bo.send(Server.entries.enter(flask))
    ann.send(Server.claims.withdraw(flask))
    ann.send(Server.entries.enter(flask))
    expect ann.send(Server.claims.make(flask, "Red tape")) fails e and e.kind is :forbidden
    expect ann.send(Server.claims.mine()).map(own => own.description) == ["Blue tape"]
  })
}

test "a member who withdraws a claim can't try another guess, though they can enter"
    with test_tabs {
  play(() => {
    (sue, bo) = (signed_in("steward"), joined("bo"))
    flask = list_item(sue, "Flask")
    bo.send(Server.claims.make(flask, "A red lid"))
    bo.send(Server.claims.withdraw(flask))
    expect bo.send(Server.claims.make(flask, "A dent")) fails e
      and e.message == "You withdrew your one claim. Speak to the steward."

    desk = sue.open_tab("/desk")
    desk.click("Claimed, and back in the draw (1)")
    expect texts(desk, ".statements blockquote, .statements .aside-note")
      == ["A red lid", "Withdrawn"]

    tab = bo.open_tab(each("/", "/items/1"))
    expect texts(tab, ".buttons > *") == ["I'd like it", "Claim withdrawn"]
    tab.click("I'd like it: Flask")
    expect entrant_names(sue, flask) == ["bo"]
  })
}

test "the steward, who knows the detail, can't claim" {
  play(() => {
    steward = signed_in("steward")
    claiming = Server.claims.make(list_item(steward, "Flask"), "A dent")
    expect steward.send(claiming) fails e and e.message.starts_with("The steward can't")
  })
}

test "a member's card has their own claims and entries, and warns them before they withdraw one"
    with test_tabs {
  play(() => {
    (steward, ann, bo) = (signed_in("steward"), joined("ann"), joined("bo"))
    (flask, cap) =
      (wanted_item(steward, "Flask", [copy bo]), wanted_item(steward, "Cap", [copy ann]))
    ann.send(Server.claims.make(flask, "Blue tape"))
    ann.send(Server.claims.make(cap, "A badge"))
    bo.send(Server.claims.make(cap, "A tear"))
    reject_claim(steward, flask, "ann")
    tab = ann.open_tab("/card")
    expect texts(tab, ".ledger b, q") == ["Cap", "A badge", "Flask", "Blue tape"]
    expect texts(tab, "aside a") == ["Cap"] and texts(tab, ".ledger button").size == 1

    tab.click("Withdraw your claim on Cap")
    expect tab.is_visible("You can't claim this item again, and it may be won in the next draw.")
    tab.click("Keep my claim")
    expect ann.send(Server.chart.line(cap)).own_claim == :open

    tab.click("Withdraw your claim on Cap")
    tab.click("Withdraw it")
    expect texts(tab, ".ledger small") == [
      "You withdrew this claim.",
      "The steward didn't accept this claim. Speak to her if you're sure.",
    ]
  })
}

test "a steward keeps the link to her card only if something is left on it" with test_tabs {
  play(() => {
    ((sue, ann, bo), flask) = (new_club(), helpers.flask)
    bo.send(Server.claims.make(flask, "A dent"))
    reject_claim(sue, flask, "bo")
    for name in ["ann", "bo"] { give_role(sue, name, :steward) }
    expect [sue, ann, bo].map(steward => steward.open_tab("/").is_visible("Your card"))
      == [false, false, true]
  })
}

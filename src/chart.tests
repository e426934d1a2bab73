import test_tabs { css }
import server/scenarios { TestClient, becomes_true, wait }
import ./account { joined, signed_in }
import ./claims
import ./helpers {
  entrant_names, give_full_notice, give_notice, give_role, list_item, new_club, run_draw, texts,
  wanted_item,
}
import ./main { play }

with scenarios, test_tabs

test "the chart has a bar for each item's days, and a dot for each entrant" {
  play(() => {
    (steward, ann, bo, cy) = (signed_in("steward"), joined("ann"), joined("bo"), joined("cy"))
    tab = ann.open_tab("/")
    expect texts(tab, "h1") == ["The cupboard is bare"]
    _ = wanted_item(steward, "Sock", [copy bo])
    give_full_notice(steward)
    run_draw(steward, 1)
    _ = list_item(steward, "Cap", found_on: "2027-01-29")
    flask = list_item(steward, "Flask", found_on: "2027-03-05")
    for member in [bo, ann, cy] { member.send(Server.entries.enter(flask)) }

    tab.reload()
    expect texts(tab, "hgroup > *") == [
      "No day has been set for the next draw",
      "2 items in the cupboard, 3 entries in the hat",
      "Most wanted: Flask. Longest wait: Cap, at 45 days.",
    ]
    expect texts(tab, ".chart .title") == ["Cap", "Flask"]
    expect texts(tab, ".agate li > *") == ["Sock", "bo"]
    expect texts(tab, ".days") == ["45", "10"]

    // A full bar is 60 days here, so it has two ticks.
    expect tab.count(css(`.days .bar[style*="75%"]`)) == 1
    expect tab.count(css(`.days .bar[style*="16.7%"]`)) == 1
    expect tab.count(css(`.track[style*="50%"]`)) == 2

    expect texts(tab, ".nobody, .entrants") == ["No takers", "3"]
      and tab.count(css(".dots .dot")) == 3
    expect tab.attribute(css(".dots .had-won"), "data-tip") == "bo"
    expect tab.attribute(css(".dots .me"), "data-tip") == "ann"

    tab.type("Lost something?", "flask")
    expect becomes_true(2s, () => texts(tab, ".chart .title") == ["Flask"])
  })
}

test "the search finds an item by its number as the chart and the mails print it" {
  play(() => {
    tab = new_club().1.open_tab("/")
    tab.type("Lost something?", each("No. 3", "no. 3", "NO. 3", "3", "Bag"))
    expect becomes_true(2s, () => texts(tab, ".chart .title") == ["Bag"])
  })
}

test "the chart and an item's page say how its wait stands, until its day comes" {
  play(() => {
    (sue, ann) = (signed_in("steward"), joined("ann"))
    _ = list_item(sue, "Flask")
    expect wait_as_shown(ann) == ["No notice yet", "No notice yet"]
    give_notice(sue)
    for pause in [0s, 326h + 55m] {
      wait(pause)
      expect wait_as_shown(ann) == List.filled(2, Text("Can be drawn from Mar 15, 2027"))
    }

    wait(10m)  // past midnight
    expect wait_as_shown(ann).is_empty()
    expect ann.open_tab("/items/1").screen().contains("Up for the next draw")
    expect ann.open_tab("/").screen().contains("can't be drawn until 14 days after that")
  })
}

fn wait_as_shown(reader: TestClient) -> List<Text> {
  tab = reader.open_tab("/")
  on_chart = texts(tab, ".wait")
  tab.click("Flask")
  on_page = texts(tab, ".callout")
  tab.close()
  on_chart + on_page
}

test "a member enters once whatever the network does, and then withdraws" {
  play(() => {
    (ann, flask) = (joined("ann"), list_item(signed_in("steward"), "Flask"))
    tab = ann.open_tab("/")
    tab.set_network(each(:ok, :lost_reply(1), :repeat(5s)))
    tab.click("I'd like it: Flask")
    wait(45s)
    expect entrant_names(ann, flask) == ["ann"]
    tab.click("Withdraw your entry for Flask")
    expect tab.is_visible("No takers")
  })
}

test "a steward's earlier entry has no dot and isn't counted, and she can still withdraw it" {
  play(() => {
    (sue, ann) = (signed_in("steward"), joined("ann"))
    flask = wanted_item(sue, "Flask", [copy ann])
    give_role(sue, "ann", :steward)
    tab = ann.open_tab("/")
    expect texts(tab, "h1") == ["1 item in the cupboard, 0 entries in the hat"]
    expect texts(tab, ".nobody, .entrants, .buttons") == ["No takers", "Not counted"]
    tab.click("Withdraw your entry for Flask")
    give_role(sue, "ann", :member)
    expect entrant_names(sue, flask).is_empty()
  })
}

test "a claim shows on the claimant's chart and the steward's, and on nobody else's" {
  play(() => {
    (steward, ann) = (signed_in("steward"), joined("ann"))
    _ = list_item(steward, "Flask")
    tab = ann.open_tab("/")
    tab.click("That's mine: Flask")
    tab.type("Your description", " ")
    tab.click("Send my claim")
    expect tab.is_visible("Describe it, in up to 500 characters.")
    tab.type("Your description", "Blue tape")
    tab.click("Send my claim")
    expect ann.send(Server.claims.mine())[0].description == "Blue tape"
    expect texts(tab, ".stamp, .buttons") == ["On hold", "You've claimed it"]
    expect texts(steward.open_tab("/"), ".stamp, .buttons") == ["On hold"]
    expect texts(joined("bo").open_tab("/"), ".stamp").is_empty()
  })
}

test "someone who is still typing a claim when the item is drawn is told why it's refused" {
  play(() => {
    steward = signed_in("steward")
    _ = wanted_item(steward, "Flask", [joined("bo")])
    give_full_notice(steward)
    tab = joined("ann").open_tab("/")
    tab.click("That's mine: Flask")
    tab.type("Your description", "A dent")
    run_draw(steward, 1)
    wait(20s)
    tab.click("Send my claim")
    expect tab.is_visible("That item has been won in a draw, and the result is final.")
  })
}

test "a long chart has a second page, and sorts by how much each item is wanted" {
  play(() => {
    (steward, ann) = (signed_in("steward"), joined("ann"))
    for _ in 0..25 { _ = list_item(steward, "Sock") }
    _ = wanted_item(steward, "Jacket", [copy ann])
    tab = ann.open_tab("/")
    tab.click("Next page")
    expect texts(tab, ".chart .title") == ["Jacket"]
    for _ in 0..2 { tab.click("Entrants") }
    expect texts(tab, ".chart .title")[0] == "Jacket"
  })
}

test "someone who chose short pages can still reach every item once a draw has shortened the chart" {
  play(() => {
    (steward, ann) = (signed_in("steward"), joined("ann"))
    _ = wanted_item(steward, "Jacket", [copy ann])
    for _ in 0..25 { _ = list_item(steward, "Sock") }
    give_full_notice(steward)
    tab = ann.open_tab("/")
    tab.type("Rows per page", "10")
    run_draw(steward, 1)
    expect becomes_true(5s, () => tab.is_visible("25 items in the cupboard, 0 entries in the hat"))
    expect tab.count(css(".chart .title")) == 10 and tab.is_visible("Next page")
  })
}

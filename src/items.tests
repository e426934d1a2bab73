import test_tabs { css }
import time
import server/scenarios
import ./account { joined, signed_in }
import ./main { play }

test "the steward lists an item, and a member sees it" with scenarios, test_tabs {
  play(() => {
    found_on = time.Date.parse("2027-02-19") else never
    flask = Listing { title: "Flask", kind: :flask, place: "Dock", found_on }
    expect signed_in("steward").send(Server.items.add(flask)) == 1
    ann = joined("ann")
    expect ann.open_tab("/").texts(css("li")) == ["Flask"]
    expect ann.send(Server.items.add(flask)) fails e and e.kind is :forbidden
  })
}

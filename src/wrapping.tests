// These tests need layout, so they run in Chromium.
import test_tabs { BrowserTab, css }
import server/scenarios
import ./account { joined, signed_in }
import ./claims
import ./helpers { list_item, take_name, uphold_claim }
import ./main { play }

with scenarios, test_tabs

const widths = [1280, 390]

fn scrolls_sideways(tab: BrowserTab) -> Bool { tab.overflows_horizontally(css("html")) }

test "a claimant's long name takes no room from the hidden detail, and the desk still fits" {
  set_time_limit(5m)
  play(() => {
    (sue, ann) = (signed_in("steward"), joined("ann"))
    flask = list_item(sue, "Flask")
    ann.send(Server.claims.make(flask, "A dent"))
    desk = sue.open_tab("/desk")
    desk.resize(each(widths), 800)
    usual_room = desk.bounding_box(css(".hidden-detail")).width

    take_name(ann, "W".repeat(100))
    desk.reload()
    expect desk.is_visible("W".repeat(100)) and not scrolls_sideways(desk)
    expect desk.bounding_box(css(".hidden-detail")).width == usual_room

    uphold_claim(sue, flask, "ann")
    desk.visit("/desk?job=handover")
    expect desk.is_visible("W".repeat(100)) and not scrolls_sideways(desk)
  })
}

// These tests need layout, so they run in Chromium.
import test_tabs { BrowserTab, css }
import server/scenarios
import ./account { joined, signed_in }
import ./claims
import ./helpers {
  give_full_notice, give_notice, list_item, listing, run_draw, take_name, uphold_claim, wanted_item,
}
import ./items { Listing }
import ./mail_helpers { set_relay }
import ./main { play }

with scenarios, test_tabs

const widths = [1280, 390]

// A table that's too wide scrolls by itself, and leaves the page's width alone.
fn scrolls_sideways(tab: BrowserTab) -> Bool {
  tab.overflows_horizontally(css("html, :has(> table)"))
}

test "a claimant's long name takes no room from the hidden detail, and the desk still fits" {
  set_time_limit(5m)
  play(() => {
    (sue, ann) = (signed_in("steward"), joined("ann"))
    flask = list_item(sue, "Flask")
    ann.send(Server.claims.make(flask, "A dent"))
    desk = sue.open_tab("/desk")
    desk.resize(each(widths), 800)
    usual_room = desk.bounding_box(css(".hidden-detail")).width

    take_name(ann, "W".repeat(100))
    desk.reload()
    expect desk.is_visible("W".repeat(100)) and not scrolls_sideways(desk)
    expect desk.bounding_box(css(".hidden-detail")).width == usual_room

    uphold_claim(sue, flask, "ann")
    desk.visit("/desk?job=handover")
    expect desk.is_visible("W".repeat(100)) and not scrolls_sideways(desk)
  })
}

const stewards_screens = [
  "/", "/items/1", "/items/2", "/items/3", "/results", "/people", "/account", "/desk",
  "/desk?job=listing", "/desk?job=notice", "/desk?job=draw", "/desk?job=handover",
  "/desk?job=calendar",
]

const members_screens = ["/", "/items/1", "/items/2", "/results", "/card", "/account"]

test "every screen fits, however long the names and addresses are" {
  set_time_limit(5m)
  play(() => {
    mailbox = "w".repeat(64)
    (sue, ann) = (signed_in("steward"), joined(mailbox))
    for person in [copy sue, copy ann] { take_name(person, "W".repeat(100)) }
    for title in ["Cap", "Flask"] { _ = wanted_item(sue, title, [copy ann]) }
    ann.send(Server.claims.make(2, "A dent"))
    give_full_notice(sue)
    run_draw(sue, 1)

    // One of these is waiting for its day, and the other for notice.
    long = Listing { ..listing("W".repeat(60)), place: "Landing stage" }
    _ = sue.send(Server.items.add(long))
    set_relay(:down)  // so that the desk lists the long address
    give_notice(sue)
    _ = sue.send(Server.items.add(Listing { ..long, place: "Slipway" }))

    (desk, card, width) = (sue.open_tab("/"), ann.open_tab("/"), each(widths))
    var too_wide = List<Text>()
    for (tab, screens) in [(desk, stewards_screens[..]), (card, members_screens[..])] {
      tab.resize(width, 800)
      for screen in screens {
        tab.visit(screen)
        if scrolls_sideways(tab) { too_wide.push(screen) }
      }
    }

    // A dialog is fixed in place, so the page's width leaves it out.
    for (screen, button) in [
      ("/desk", "Return it: {"W".repeat(100)}'s claim on Flask"),
      ("/people", "Make {mailbox}@example.com steward"),
      ("/desk?job=notice", "Give notice"),
      ("/items/3", "Take off the chart"),
    ] {
      desk.visit(screen)
      desk.click(button)
      if desk.overflows_horizontally(css("dialog")) { too_wide.push("{screen}'s question") }
    }

    expect too_wide == []
  })
}

import test_tabs
import server/scenarios { checkpoint, wait }
import ./account { joined, signed_in }
import ./chart
import ./helpers { entrant_names, give_notice, list_item, run_draw, texts }
import ./main { play }
import ./results

with scenarios

test "the sample has twelve items, and a draw leaves the claimed, the unwanted and the recent"
    with test_tabs {
  play(() => {
    steward = signed_in("steward")
    tab = steward.open_tab("/desk")
    tab.click("Load the sample")
    tab.click("Load it")
    expect not tab.is_visible("Load the sample")
    expect steward.send(Server.chart.lines()).size == 12
    run_draw(steward, 1)
    expect steward.send(Server.chart.lines()).map(line => line.title)
      == ["Green steel flask", "Mirrored sunglasses", "Rubber boots, size 6", "Striped bobble hat"]
    expect steward.send(Server.results.report(1)) is some(report)
      and report.won.map(line => line.number).sorted() == [1, 2, 3, 4, 7, 8, 9, 11]
      and report.held_over.map(line => line.number) == [5, 6]
    tab.visit("/items/12")
    expect texts(tab, ".callout") == ["Can be drawn from Mar 6, 2027"]
    expect entrant_names(steward, 12) == ["Bea Okafor", "Tom Ashworth"]
  })
}

test "the sample's items have notice from the day that each was found, and nobody is mailed" {
  play(() => {
    (steward, _) = (signed_in("steward"), joined("ann"))
    since = checkpoint()
    steward.send(Server.sample.load())
    expect steward.send(Server.chart.lines()).all(line => line.notice_day == line.found_on)
    expect give_notice(steward) fails e and e.message == "No item needs notice."
    wait(1h)
    expect since.outgoing_calls("MAIL").is_empty()
  })
}

test "only the steward loads the sample, and never among real items" {
  play(() => {
    steward = signed_in("steward")
    expect joined("ann").send(Server.sample.load()) fails e and e.kind is :forbidden
    _ = list_item(steward, "Flask")
    expect steward.send(Server.sample.load()) fails e and e.message.contains("never been used")
  })
}

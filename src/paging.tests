// A table's rows come and go while someone reads it. Whatever size of page they've chosen, and
// whichever page they're on, they can still get to every row.
import calls { Seen }
import test_tabs { BrowserTab }
import server/scenarios { wait }
import ./account { signed_in }
import ./helpers { list_item, listing, texts }
import ./items
import ./main { play }
import ./people { id_of }

with scenarios, test_tabs

const rows_at_first = 27

fn choose_any_page(tab: BrowserTab) {
  tab.type("Rows per page", each("10", "25", "50"))
  if each(false, true) {
    while can_press(tab, "Next page") { tab.click("Next page") }
  }
}

// These are on each side of the page sizes.
fn any_rows_left() -> Int { each(10, 11, 25, 26) }

fn can_press(tab: BrowserTab, button: Str) -> Bool {
  tab.is_visible(button) and tab.is_enabled(button)
}

fn texts_on_every_page(tab: BrowserTab, selector: Str) -> List<Text> {
  while can_press(tab, "Previous page") { tab.click("Previous page") }
  var found = texts(tab, selector)
  while can_press(tab, "Next page") {
    tab.click("Next page")
    found.append(texts(tab, selector))
  }

  found
}

test "every item on the chart can be reached" {
  set_time_limit(5m)
  play(() => {
    steward = signed_in("steward")
    titles = List.filled_by(rows_at_first, i => Text("Sock {i}"))
    for title in titles { _ = list_item(steward, title) }
    tab = steward.open_tab("/")
    choose_any_page(tab)

    left = any_rows_left()
    for i in left..rows_at_first {
      steward.send(Server.items.remove(i + 1, Seen.of(listing(titles[i]))))
    }

    wait(5s)
    expect texts_on_every_page(tab, ".chart .title") == titles[..left]
  })
}

test "every account in the steward's list can be reached" {
  set_time_limit(5m)
  play(() => {
    steward = signed_in("steward")
    guests = List.filled_by(rows_at_first - 1, i => Text("guest{i}"))
    for name in guests {
      steward.send(Server.people.invite(name, "{name}@example.com"))
    }

    tab = steward.open_tab("/people")
    choose_any_page(tab)

    staying = any_rows_left() - 1
    for name in guests[staying..] { steward.send(Server.people.withdraw(id_of(steward, name))) }
    wait(5s)
    expect texts_on_every_page(tab, "tbody tr > :first-child").sorted()
      == (guests[..staying] + ["The Steward"]).sorted()
  })
}

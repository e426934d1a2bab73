// A table's search reads its rows' fields, and not its cells. So these type in whatever a cell
// calls a row, and expect to find that row.
import test_tabs { BrowserTab }
import server/scenarios { wait }
import ./account { applied, signed_in }
import ./helpers { disable, listing, texts }
import ./items { Listing }
import ./main { play }
import ./people { invited }

with scenarios, test_tabs

// Returns the terms that don't find the row which has `name` at `selector`.
fn misses(tab: BrowserTab, terms: [Text], selector: Str, name: Text) -> List<Text> {
  terms.flat_map(term => [copy term, term.lower_ascii(), term.upper_ascii()]).filter(term => {
    tab.type(test_tabs.css("input[type=search]"), term)
    wait(1s)
    not texts(tab, selector).has(name)
  })
}

test "the chart's search finds each item by its title, its number and its place" {
  play(() => {
    sue = signed_in("steward")
    for (title, place) in [
      ("Cap", "Dock"), ("Size 2 shoe", "Bay 1"), ("Inês's hat", "No. 2 shed"),
    ] {
      _ = sue.send(Server.items.add(Listing { ..listing(title), place }))
    }

    tab = sue.open_tab("/")
    (titles, captions) = (texts(tab, ".chart .title"), texts(tab, ".chart .title + small"))
    expect titles.size == 3
    for i, title in titles {
      terms: List<Text> = [copy title] + captions[i].split_text(" · ").list().map(it => Text(it))
      expect misses(tab, terms, ".chart .title", title) == []
    }
  })
}

test "the search under People finds each person by their name, their address and their role" {
  play(() => {
    (sue, _) = (signed_in("steward"), applied("ann"))
    _ = (invited("bo"), invited("cy"), invited("di", :steward))
    for name in ["cy", "di"] { disable(sue, name) }
    sue.send(Server.people.invite("Edna", "ed@example.com"))

    tab = sue.open_tab("/people")
    cells = texts(tab, ".chart td:nth-child(-n+3)")
    expect cells.size == 3 * 6
    for row in cells.chunks(3) { expect misses(tab, row, ".chart td", row[1]) == [] }
  })
}

// What the scenes share. A scene starts on Monday 2027-03-01.
import time
import server/scenarios { TestClient }
import ./chart
import ./items { Listing }
import ./state { Title }

pub fn day(text: Str) -> time.Date { time.Date.parse(text) else panic("not a date") }

pub fn listing(title: Title, found_on: Str = "2027-02-19") -> Listing {
  Listing { title, kind: :other, place: "Dock", found_on: day(found_on), detail: "A dent" }
}

// Lists an item, and returns its number.
pub fn list_item(steward: TestClient, title: Title, found_on: Str = "2027-02-19") -> Int {
  steward.send(Server.items.add(listing(title, found_on: found_on)))
}

pub fn entrant_names(member: TestClient, number: Int) -> List<Text> {
  member.send(Server.chart.line(number)).dots.map(dot => dot.name)
}

pub fn status_of(member: TestClient, number: Int) -> chart.Status {
  member.send(Server.chart.line(number)).status
}

// The steward lists what's in the cupboard.
import calls
import time
import server/backend { Now, ServerZone, Staff, User }
import ./access
import ./state { Item, Kind, Place, State, Title }

// An item as the steward types it.
pub data Listing { title: Title, kind: Kind, place: Place, found_on: time.Date }

export query list(user: User, db: State) -> List<Text> {
  viewer = access.viewer(user)
  db.items.all().keys().map(number => Text(access.item(db, viewer, number).title))
}

// Returns the item's number, to write on its tag.
export mutation add(_: Staff, now: Now, zone: ServerZone, edit db: State, listing: Listing) -> Int {
  number = db.items.size() + 1
  save(edit db, number, listing, today: zone.to_local(now).date)
  number
}

fn save(edit db: State, number: Int, listing: Listing, today: time.Date) {
  Listing { title, kind, place, found_on } = listing
  if found_on > today {
    fail calls.invalid("That day hasn't come yet.", field: "found_on")
  }

  db.items.put(number, Item { title, kind, place, found_on })
}

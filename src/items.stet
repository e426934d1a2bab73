// The steward lists what's in the cupboard.
import calls { Edit }
import time
import server/backend { Now, ServerZone, Staff, User }
import server/private_rows { Private }
import ./access { Viewer }
import ./state { Detail, Item, Kind, Place, State, Title }

// An item as the steward types it.
pub data Listing { title: Title, kind: Kind, place: Place, found_on: time.Date, detail: Detail }

// Returns the item's number, to write on its tag.
export mutation add(_: Staff, now: Now, zone: ServerZone, edit db: State, listing: Listing) -> Int {
  number = db.items.size() + 1
  save(edit db, number, listing, today: zone.to_local(now).date)
  number
}

export query as_listed(staff: Staff, db: State, number: Int) -> Listing {
  saved_listing(db, access.steward(staff), number)
}

export mutation update(
  staff: Staff,
  now: Now,
  zone: ServerZone,
  edit db: State,
  number: Int,
  change: Edit<Listing>,
) -> Listing {
  edited = change.over(saved_listing(db, access.steward(staff), number))
  save(edit db, number, edited, today: zone.to_local(now).date)
  edited
}

fn saved_listing(db: State, viewer: Viewer, number: Int) -> Listing {
  Item { title, kind, place, found_on } = access.item(db, viewer, number)
  Listing { title, kind, place, found_on, detail: access.hidden_detail(db, viewer, number) }
}

fn save(edit db: State, number: Int, listing: Listing, today: time.Date) {
  Listing { title, kind, place, found_on, detail } = listing
  if found_on > today {
    fail calls.invalid("That day hasn't come yet.", field: "found_on")
  }

  db.items.put(number, Item { title, kind, place, found_on })
  db.details.put(number, Private(state.the_stewards, detail))
}

// The steward lists what's in the cupboard.
import calls { Edit, Seen }
import time
import server/backend { Now, ServerZone, User }
import server/private_rows { Private }
import ./access { Viewer }
import ./state { Detail, Item, Kind, Place, State, Title }

// An item as the steward types it.
pub data Listing { title: Title, kind: Kind, place: Place, found_on: time.Date, detail: Detail }

// Returns the item's number, to write on its tag.
export mutation add(
  user: User,
  now: Now,
  zone: ServerZone,
  edit db: State,
  listing: Listing,
) -> Int {
  // The rules let the sample's items come with notice, and can't tell it from a first real item.
  claim identical(db.notice_days, old db.notice_days)

  _ = access.steward(user)
  add_to_cupboard(edit db, listing, today: zone.to_local(now).date)
}

pub fn add_to_cupboard(edit db: State, listing: Listing, today: time.Date) -> Int {
  number = db.items.size() + 1
  if db.outcomes.has(number) { panic("items are never deleted") }
  db.items.insert(number, public_part(listing, saved: none, today: today))
  db.details.insert(number, Private(state.the_stewards, listing.detail))
  number
}

export query as_listed(user: User, db: State, number: Int) -> Listing {
  saved_listing(db, access.steward(user), number)
}

// An edit that would end the item's notice is refused until the steward has said that it may. The
// page warns her then, so she's warned even of a notice that her screen doesn't show yet.
export mutation update(
  user: User,
  now: Now,
  zone: ServerZone,
  edit db: State,
  number: Int,
  change: Edit<Listing>,
  may_end_notice: Bool = false,
) -> Listing {
  steward = access.steward(user)
  access.check_in_cupboard(db, number)
  saved = saved_listing(db, steward, number)
  edited = change.over(saved)
  if edited.detail != saved.detail {
    access.check_may_change_detail(db, steward, number)
    db.details.put(number, Private(state.the_stewards, edited.detail))
  }

  db.items.put(
    number,
    public_part(edited, saved: db.items.get(number), today: zone.to_local(now).date),
  )
  if (edited.title != saved.title or edited.kind != saved.kind) and db.notice_days.has(number) {
    if not may_end_notice {
      fail calls.invalid("A new title or kind would end this item's notice.")
        .with_code("ends_notice")
    }

    db.notice_days.remove(number)
  }

  edited
}

// Takes an item off the chart, as when it was listed by mistake or has gone to charity.
export mutation remove(user: User, now: Now, edit db: State, number: Int, seen: Seen<Listing>) {
  steward = access.steward(user)
  access.check_in_cupboard(db, number)
  seen.check_unchanged(saved_listing(db, steward, number))
  if db.is_on_hold(number) {
    fail calls.invalid("Someone has claimed that item. Decide their claim first.")
  }

  db.outcomes.insert(number, state.Outcome { at: now, fate: :removed })
}

fn saved_listing(db: State, viewer: Viewer, number: Int) -> Listing {
  Item { title, kind, place, found_on } = access.item(db, viewer, number)
  Listing { title, kind, place, found_on, detail: access.hidden_detail(db, viewer, number) }
}

// A correction isn't refused for a field that it leaves as it was `saved`.
fn public_part(listing: Listing, saved: Item?, today: time.Date) -> Item {
  Listing { title, kind, place, found_on, detail: _ } = listing
  if saved?.title != title { check_one_line(title, field: "title") }
  if saved?.place != place { check_one_line(place, field: "place") }
  if saved?.found_on != found_on { check_found_day(found_on, today) }
  Item { title, kind, place, found_on }
}

fn check_one_line(text: Str, field: Str) {
  if not state.is_one_line(text) {
    fail calls.invalid(
      "Keep it to one line, with no tabs or other control characters.",
      field: field,
    )
  }
}

fn check_found_day(day: time.Date, today: time.Date) {
  if day > today {
    fail calls.invalid("That day hasn't come yet.", field: "found_on")
  }

  if day.year < state.first_found_year {
    fail calls.invalid("Give a day from 1 January {state.first_found_year} on.", field: "found_on")
  }
}

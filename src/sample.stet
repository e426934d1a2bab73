// Fills an unused cupboard with an invented season, so that the steward can try the app.
import calls
import server/backend { Now, ServerZone, User }
import server/private_rows { Private }
import server/store
import ./access
import ./items { Listing }
import ./sample_cupboard { Find, Rower }
import ./state { Claim, Claims, Detail, Person, State, is_invented }

export query can_load(user: User, db: State) -> Bool {
  _ = access.steward(user)
  db.is_unused()
}

export mutation load(user: User, now: Now, zone: ServerZone, edit db: State) {
  _ = access.steward(user)
  if not db.is_unused() {
    fail calls.invalid("The sample can only go in a cupboard that has never been used.")
  }

  today = zone.to_local(now).date
  for rower in Rower.all {
    db.people.put(id_of(rower), Person { name: rower.full_name })
  }

  for Find { title, kind, place, days_ago, detail, .. } in sample_cupboard.finds {
    found_on = today.plus_days(-days_ago) else panic("that's only months ago")
    number = items.add_to_cupboard(edit db, Listing { title, kind, place, found_on, detail }, today)
    db.notice_days.insert(number, found_on)
  }

  add_entries(edit db.entries, sample_cupboard.finds, now - 120h)
  add_claims(edit db.claims, sample_cupboard.claims, now)
}

fn id_of(rower: Rower) -> Text {
  claim is_invented(result)

  state.invented_prefix + rower.name
}

// The claims on these two functions let the prover see that no real member is touched.
fn add_entries(edit entries: store.Table<(Int, Text), Moment>, finds: [Find], at: Moment) {
  claim every key: (Int, Text) {
    entries.row(key) == (old entries).row(key)
      or (is_invented(key.1) and (old entries).row(key) is none)
  }

  for i, find in finds {
    for rower in find.entrants { entries.insert((i + 1, id_of(rower)), at) }
  }
}

fn add_claims(edit claims: Claims, invented: [(Int, Rower, Detail)], now: Moment) {
  claim every key: (Int, Text) {
    identical(claims.row(key), (old claims).row(key))
      or (is_invented(key.1)
        and (old claims).row(key) is none
        and claims.row(key) is some(made)
        and made.status is :open
        and made.description.owner == key.1)
  }

  for (number, rower, said) in invented {
    (id, made_at) = (id_of(rower), now - 5h * (Rower.all.size - Int(rower)))
    claims.insert((number, id), Claim { description: Private(id, said), made_at, status: :open })
  }
}

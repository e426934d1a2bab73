// What has been won or returned stays with the steward until its new keeper comes for it.
import calls
import server/backend { Now, User }
import ./access { Viewer }
import ./account
import ./state { State }

pub data Parcel {
  key number: Int,
  title: Text,
  keeper_id: Text,
  keeper: Text,
  is_prize: Bool,
  is_collected: Bool,
}

// A collected parcel stays on the steward's list for this long, in case she ticked the wrong one.
const time_to_undo = 24h

export query list(user: User, now: Now, db: State) -> List<Parcel> {
  steward = access.steward(user)
  db.outcomes.all()
    .keys()
    .filter(number => (db.collected.get(number) else now) > now - time_to_undo)
    .filter_map(number => parcel_for(db, steward, number))
}

// What's waiting for this member.
export query mine(user: User, db: State) -> List<Parcel> {
  viewer = access.viewer(user)

  // The proof in privacy.stet can follow the claims through a `map`, but not a `filter_map`.
  waiting = db.outcomes.all().keys().map(number => parcel_waiting(db, viewer, number))
  waiting.filter_map(parcel => parcel)
}

export mutation set_collected(
  user: User,
  now: Now,
  edit db: State,
  number: Int,
  is_collected: Bool,
) {
  if access.keeper(db, access.steward(user), number) is none {
    fail calls.invalid("That item hasn't been won or returned.")
  }

  if is_collected { db.collected.put(number, now) } else { db.collected.remove(number) }
}

pub fn parcel_waiting(db: State, viewer: Viewer, number: Int) -> Parcel? {
  if db.collected.has(number) or access.keeper(db, viewer, number) != viewer.id { return none }
  parcel_for(db, viewer, number)
}

fn parcel_for(db: State, viewer: Viewer, number: Int) -> Parcel? {
  keeper_id = try access.keeper(db, viewer, number)
  Parcel {
    number,
    title: access.listed_item(db, viewer, number).title,
    keeper: account.name_of(db, keeper_id),
    keeper_id,
    is_prize: db.outcomes.get(number)?.fate is some(:won(_)),
    is_collected: db.collected.has(number),
  }
}

// The items as a member sees them.
import fields
import time
import server/backend { Now, ServerZone, User }
import ./access { Viewer }
import ./account
import ./entries
import ./state { Kind, State }

// One dot on the chart.
pub data Dot { name: Text, is_me: Bool }

// One line of the chart.
pub data Line {
  key number: Int,
  title: Text,
  kind: Kind,
  place: Text,
  found_on: time.Date,
  days_unclaimed: Int,
  dots: List<Dot>,
  entrant_count: Int,  // The chart sorts by this.
  has_entered: Bool,
  may_enter: Bool,
}

pub Line is fields.Fields

// Everything that's still in the cupboard.
export query lines(user: User, now: Now, zone: ServerZone, db: State) -> List<Line> {
  (viewer, today) = (access.viewer(user), zone.to_local(now).date)
  db.items.all().keys().map(number => line_for(db, viewer, number, today))
}

export query line(user: User, now: Now, zone: ServerZone, db: State, number: Int) -> Line {
  line_for(db, access.viewer(user), number, zone.to_local(now).date)
}

pub fn line_for(db: State, viewer: Viewer, number: Int, today: time.Date) -> Line {
  state.Item { title, kind, place, found_on } = access.item(db, viewer, number)
  dots = dots_for(db, viewer, number)
  Line {
    number,
    title,
    kind,
    place,
    found_on,
    days_unclaimed: today.day_number() - found_on.day_number(),
    entrant_count: dots.size,
    has_entered: dots.any(dot => dot.is_me),
    dots,
    may_enter: access.refusal(viewer, :enter) is none,
  }
}

fn dots_for(db: State, viewer: Viewer, number: Int) -> List<Dot> {
  entries.entrants(db, number)
    .map(id => Dot { name: account.name_of(db, id), is_me: id == viewer.id })
}

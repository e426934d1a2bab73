// The items as a member sees them.
import fields
import time
import server/backend { Now, ServerZone, User }
import ./access { Viewer }
import ./account
import ./entries
import ./state { ClaimStatus, Entrant, Kind, State }

// One entrant. For an item that has been drawn, `had_won` is as it stood at that item's turn.
pub data Dot { name: Text, is_me: Bool, had_won: Bool, is_winner: Bool }

// Only a steward and its claimants are told that an item is on hold.
pub type Status = free | on_hold | won | returned | removed

// One line of the chart.
pub data Line {
  key number: Int,
  label: Text,  // The number as it's printed, since the search only reads fields.
  title: Text,
  kind: Kind,
  place: Text,
  found_on: time.Date,
  days_unclaimed: Int,
  notice_day: time.Date?,
  is_waiting: Bool,  // It's in the cupboard, and has no notice or too recent a one.
  dots: List<Dot>,
  entrant_count: Int,  // The chart sorts by this.
  has_entered: Bool,   // A steward may have an entry to withdraw, though she has no dot.
  status: Status,
  own_claim: ClaimStatus?,
  may_enter: Bool,
  may_claim: Bool,
}

pub Line is fields.Fields

// Everything that's still in the cupboard.
export query lines(user: User, now: Now, zone: ServerZone, db: State) -> List<Line> {
  viewer = access.viewer(user)
  db.in_cupboard().map(number => line_for(db, viewer, number, now, zone))
}

export query line(user: User, now: Now, zone: ServerZone, db: State, number: Int) -> Line {
  viewer = access.viewer(user)
  _ = access.item(db, viewer, number)
  line_for(db, viewer, number, now, zone)
}

pub fn line_for(db: State, viewer: Viewer, number: Int, now: Moment, zone: ServerZone) -> Line {
  state.Item { title, kind, place, found_on } = access.listed_item(db, viewer, number)
  dots = dots_for(db, viewer, number)
  last_day = zone.to_local(db.outcomes.get(number)?.at else now).date
  Line {
    number,
    label: "No. {number}",
    title,
    kind,
    place,
    found_on,
    days_unclaimed: last_day.day_number() - found_on.day_number(),
    notice_day: db.notice_days.get(number),
    is_waiting: not db.outcomes.has(number) and not db.wait_is_over(number, last_day),
    entrant_count: dots.size,
    has_entered: db.entries.has((number, viewer.id)),
    dots,
    status: status_of(db, viewer, number),
    own_claim: access.own_claim_status(db, viewer, number),
    may_enter: access.refusal(db, viewer, number, :enter) is none,
    may_claim: access.refusal(db, viewer, number, :make_claim) is none,
  }
}

fn status_of(db: State, viewer: Viewer, number: Int) -> Status {
  match db.outcomes.get(number)?.fate {
    none => if access.sees_hold(db, viewer, number) { :on_hold } else { :free }
    some(:won(_)) => :won
    some(:returned) => :returned
    some(:removed) => :removed
  }
}

fn dots_for(db: State, viewer: Viewer, number: Int) -> List<Dot> {
  if db.outcomes.get(number)?.fate is some(:won(win)) {
    return win.entrants.map(
      entrant => dot_for(db, viewer, entrant, is_winner: entrant.id == win.winner)
    )
  }

  entries.entrants(db, number)
    .map(id => dot_for(db, viewer, Entrant { id, had_won: db.has_won(id) }, is_winner: false))
}

fn dot_for(db: State, viewer: Viewer, entrant: Entrant, is_winner: Bool) -> Dot {
  Entrant { id, had_won } = entrant
  Dot { name: account.name_of(db, id), is_me: id == viewer.id, had_won, is_winner }
}

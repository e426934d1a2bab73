// The record of each draw, which every member may read.
import calls
import time
import server/backend { Now, ServerZone, User }
import ./access { Viewer }
import ./account
import ./chart { Line }
import ./state { Draw, State }

pub data Edition { key number: Int, season: Text, day: time.Date, run_by: Text }

// `won` is in the order that the items were drawn.
pub data Report { edition: Edition, won: List<Line>, held_over: List<Line> }

// The newest comes first.
export query editions(user: User, zone: ServerZone, db: State) -> List<Edition> {
  viewer = access.viewer(user)
  db.draws.all().reversed().keys().map(number => edition_for(db, viewer, number, zone))
}

// Gives the latest draw if there's no `number`, or none if there hasn't been one.
export query report(user: User, now: Now, zone: ServerZone, db: State, number: Int?) -> Report? {
  viewer = access.viewer(user)
  if number is none and db.draws.size() == 0 { return none }

  wanted = number else db.draws.size()
  draw = access.draw(db, viewer, wanted)
  Report {
    edition: edition_for(db, viewer, wanted, zone),
    won: draw.drawn.map(item => chart.line_for(db, viewer, item, now, zone)),
    held_over: draw.held_over.map(item => chart.line_for(db, viewer, item, now, zone)),
  }
}

const reunions_shown = 8

// The items that most recently went back to their owners.
export query reunited(user: User, now: Now, zone: ServerZone, db: State) -> List<Line> {
  viewer = access.viewer(user)
  var returns = db.outcomes.all().to_list().filter(((_, outcome)) => outcome.fate is :returned)
  returns.sort_by(((_, outcome)) => outcome.at)
  returns.reverse()
  returns.truncate(reunions_shown)
  returns.map(((number, _)) => chart.line_for(db, viewer, number, now, zone))
}

fn edition_for(db: State, viewer: Viewer, number: Int, zone: ServerZone) -> Edition {
  Draw { season, at, run_by, .. } = access.draw(db, viewer, number)
  Edition { number, season, day: zone.to_local(at).date, run_by: account.name_of(db, run_by) }
}

// What the words in the club's rules mean, for claims to use. Each is read straight from the rows,
// with no index and none of the code's helpers, so that a slip in the code can't change it too.
import ./state { State, Win }

pub spec fn is_in_cupboard(db: State, number: Int) -> Bool {
  db.items.row(number) is not none and db.outcomes.row(number) is none
}

pub spec fn has_open_claim(db: State, number: Int) -> Bool {
  any id: Text { db.claims.row((number, id))?.status == :open }
}

pub spec fn is_entrant(db: State, number: Int, id: Text) -> Bool {
  db.entries.row((number, id)) is not none and db.people.row(id)?.has_left == false
}

pub spec fn win_of(db: State, number: Int) -> Win? {
  if db.outcomes.row(number)?.fate is some(:won(win)) { win } else { none }
}

pub spec fn has_won(db: State, id: Text) -> Bool {
  any number: Int {
    win_of(db, number) is some(win) and win.winner == id and win.season == db.season.number
  }
}

pub spec fn is_wanted(db: State, number: Int) -> Bool {
  is_in_cupboard(db, number) and any id: Text { is_entrant(db, number, id) }
}

// A free item that has an entrant.
pub spec fn is_ready(db: State, number: Int) -> Bool {
  is_wanted(db, number) and not has_open_claim(db, number)
}

pub spec fn went_to_an_entrant(before: State, after: State, number: Int) -> Bool {
  win_of(after, number) is some(win) and is_entrant(before, number, win.winner)
}

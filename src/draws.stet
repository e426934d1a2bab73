// The steward runs the draw.
import calls { Seen }
import server/backend { After, Tx, User }
import ./access
import ./entries
import ./lottery { Lot }
import ./state { Draw, Entrant, Outcome, State, Win }

// `seen_number` is that of the draw which the steward thinks is next, so a screen that's behind
// can't run a second one. The seed comes from the server, and she learns nothing of the result
// until it's saved.
export mutation run(_user: User, seen_number: Seen<Int>) -> After<Drawing, ()> {
  After(Drawing { seen_number, seed: Random.bytes(8).load_le64(0) })
}

data Drawing { seen_number: Seen<Int>, seed: u64 }

Drawing is backend.Change {
  // This is one transaction. So a claim is either saved before it, and holds its item, or comes
  // after it, and is told that the item has been won.
  fn save(self, user: User, edit db: State, edit tx: Tx) {
    steward = access.steward(user)
    number = db.draws.size() + 1
    @seen_number.check_unchanged(number, message: "That draw has just been run. See the results.")

    lots = lottery.running_order(free_lots(db))
    if lots.is_empty() {
      fail calls.invalid("There's nothing to draw, since no free item has an entrant.")
    }

    winners = lottery.draw(lots, db.winners_this_season(), @seed)
    for i, lot in lots { award(edit db, lot, winners[i], draw: number, at: tx.now) }

    db.draws.insert(number, Draw {
      season: db.season.name,
      at: tx.now,
      run_by: steward.id,
      drawn: lots.map(lot => lot.number),
      held_over: db.in_cupboard().filter(item => not entries.entrants(db, item).is_empty()),
    })
  }
}

fn free_lots(db: State) -> List<Lot> {
  claim every lot in result { not db.is_on_hold(lot.number) }

  var lots = List<Lot>()
  for number in db.in_cupboard() {
    entrants = entries.entrants(db, number)
    if not db.is_on_hold(number) and not entrants.is_empty() { lots.push(Lot { number, entrants }) }
  }

  lots
}

fn award(edit db: State, lot: Lot, winner: Text, draw: Int, at: Moment) {
  entrants = lot.entrants.map(id => Entrant { id, had_won: db.has_won(id) })
  win = Win { season: db.season.number, draw, winner, entrants }
  db.outcomes.insert(lot.number, Outcome { at, fate: :won(win) })
}

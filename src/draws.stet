// The steward runs the draw.
import calls { Seen }
import server/backend { After, Tx, User }
import ./access
import ./entries
import ./lottery { Lot }
import ./state { Draw, Entrant, Outcome, State, Win }

// `seen_number` is that of the draw which the steward thinks is next, so a screen that's behind
// can't run a second one. The seed comes from the server, and she learns nothing of the result
// until it's saved.
export mutation run(_user: User, seen_number: Seen<Int>) -> After<Drawing, ()> {
  After(Drawing { seen_number, seed: Random.bytes(8).load_le64(0) })
}

data Drawing { seen_number: Seen<Int>, seed: u64 }

Drawing is backend.Change {
  // This is one transaction. So a claim is either saved before it, and holds its item, or comes
  // after it, and is told that the item has been won.
  fn save(self, user: User, edit db: State, edit tx: Tx) {
    steward = access.steward(user)
    number = db.next_draw()
    @seen_number.check_unchanged(number, message: "That draw has just been run. See the results.")

    lots = lots_to_draw(db)
    if lots.is_empty() {
      fail calls.invalid("There's nothing to draw, since no free item has an entrant.")
    }

    winners = lottery.draw(lots, db.winners_this_season(), @seed)
    award(edit db, lots, winners, draw: number, at: tx.now)

    db.draws.insert(number, Draw {
      season: db.season.name,
      at: tx.now,
      run_by: steward.id,
      drawn: lots.map(lot => lot.number),
      held_over: db.in_cupboard().filter(item => not entries.entrants(db, item).is_empty()),
    })
  }
}

fn lots_to_draw(db: State) -> List<Lot> {
  claim every lot in result { not db.is_on_hold(lot.number) }

  var lots = List<Lot>()
  for number in db.in_cupboard() {
    entrants = entries.entrants(db, number)
    if not db.is_on_hold(number) and not entrants.is_empty() { lots.push(Lot { number, entrants }) }
  }

  lottery.running_order(lots)
}

fn award(edit db: State, lots: [Lot], winners: [Text], draw: Int, at: Moment) {
  proved require every lot in lots { not db.is_on_hold(lot.number) }
  claim identical(db, State { ..old db, outcomes: db.outcomes })
  claim every number: Int {
    identical(db.outcomes.row(number), (old db.outcomes).row(number))
      or ((old db.outcomes).row(number) is none and not (old db).is_on_hold(number))
  }

  for i, lot in lots {
    entrants = lot.entrants.map(id => Entrant { id, had_won: db.has_won(id) })
    win = Win { season: db.season.number, draw, winner: winners[i], entrants }
    db.outcomes.insert(lot.number, Outcome { at, fate: :won(win) })
  }
}

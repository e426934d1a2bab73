// The steward runs the draw.
import calls { Seen }
import time
import server/backend { After, Now, ServerZone, Tx, User }
import ./access
import ./entries
import ./lottery { Lot }
import ./notices
import ./state { Draw, Entrant, Outcome, State, Win }
import ./terms { has_open_claim, is_entrant, is_ready, win_of }

// `seen_number` is that of the draw which the steward thinks is next, so a screen that's behind
// can't run a second one. The seed comes from the server, and she learns nothing of the result
// until it's saved.
export mutation run(
  _user: User,
  now: Now,
  zone: ServerZone,
  seen_number: Seen<Int>,
) -> After<Drawing, ()> {
  After(Drawing { seen_number, today: zone.to_local(now).date, seed: Random.bytes(8).load_le64(0) })
}

data Drawing { seen_number: Seen<Int>, today: time.Date, seed: u64 }

Drawing is backend.Change {
  // This is one transaction. So a claim is either saved before it, and holds its item, or comes
  // after it, and is told that the item has been won.
  fn save(self, user: User, edit db: State, edit tx: Tx) {
    _ = access.steward(user)
    @seen_number.check_unchanged(
      db.next_draw(),
      message: "That draw has just been run. See the results.",
    )

    if db.draw_day is some(day) and @today < day {
      fail calls.invalid("The draw was announced for a later day. Change that to run it sooner.")
    }

    db.draw_day = none
    draw_free_items(edit db, edit tx, @seed)
  }
}

fn draw_free_items(edit db: State, edit tx: Tx, seed: u64) {
  // A draw is only refused if there's nothing to give out.
  claim succeeds == any number: Int { is_ready(old db, number) }

  // Every free item that has an entrant goes to one of its entrants, and no other item goes at all.
  claim if succeeds {
    every number: Int {
      if is_ready(old db, number) {
        terms.went_to_an_entrant(old db, db, number)
      } else {
        identical(db.outcomes.row(number), (old db).outcomes.row(number))
      }
    }
  }

  lots = lots_to_draw(db)
  if lots.is_empty() {
    fail calls.invalid("There's nothing to draw, since no free item has an entrant.")
  }

  number = db.next_draw()
  winners = lottery.draw(lots, db.winners_this_season(), seed)
  award(edit db, lots, winners, at: tx.now)
  for i, lot in lots { notices.tell(edit tx, winners[i], lot.number, :won) }
  db.draws.insert(number, Draw {
    season: db.season.name,
    at: tx.now,
    run_by: tx.user_id,
    drawn: lots.map(lot => lot.number),
    held_over: db.in_cupboard().filter(item => not entries.entrants(db, item).is_empty()),
  })
}

fn lots_to_draw(db: State) -> List<Lot> {
  claim every lot in result { is_lot_of(db, lot) }
  claim every number: Int {
    if is_ready(db, number) {
      any lot in result { lot.number == number }
    }
  }

  var lots = List<Lot>()
  cupboard = db.in_cupboard()
  for at, number in cupboard {
    invariant every lot in lots { is_lot_of(db, lot) }
    invariant every done in cupboard[..at] {
      if is_ready(db, done) {
        any lot in lots { lot.number == done }
      }
    }

    prove cupboard.has(number)
    entrants = entries.entrants(db, number)
    prove if not entrants.is_empty() {
      entrants.has(entrants[0]) and is_entrant(db, number, entrants[0])
    }

    if not db.is_on_hold(number) and not entrants.is_empty() { lots.push(Lot { number, entrants }) }
  }

  lottery.running_order(lots)
}

spec fn is_lot_of(db: State, lot: Lot) -> Bool {
  is_ready(db, lot.number)
    and every id: Text { lot.entrants.has(id) == is_entrant(db, lot.number, id) }
}

fn award(edit db: State, lots: [Lot], winners: [Text], at: Moment) {
  // This only adds outcomes, and only for items that are free. The rules are proved from that.
  proved require every lot in lots { not has_open_claim(db, lot.number) }
  claim identical(db, State { ..old db, outcomes: db.outcomes })
  claim every number: Int {
    identical(db.outcomes.row(number), (old db.outcomes).row(number))
      or ((old db.outcomes).row(number) is none and not has_open_claim(old db, number))
  }

  claim every i in 0..lots.size { win_of(db, lots[i].number)?.winner == winners[i] }
  claim every number: Int {
    identical(db.outcomes.row(number), (old db.outcomes).row(number))
      or any lot in lots { lot.number == number }
  }

  for i, lot in lots {
    entrants = lot.entrants.map(id => Entrant { id, had_won: db.has_won(id) })
    win = Win { season: db.season.number, winner: winners[i], entrants }
    db.outcomes.insert(lot.number, Outcome { at, fate: :won(win) })
  }
}

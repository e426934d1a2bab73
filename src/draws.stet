// The steward runs the draw.
part proofs/draws

import calls { Seen }
import time
import server/backend { After, ServerZone, Tx, User }
import ../share/waiting
import ./access
import ./entries
import ./lottery { Lot }
import ./news
import ./notice_mail { Unsent }
import ./state { Draw, Entrant, Outcome, State, Win }
import ./terms { has_open_claim, is_entrant, is_ready, win_of }

// The warning that the steward gets before a draw. A query's address has its file's name in it, so
// moving this one would break open tabs and scripts.
export query unsent_notices(user: User, db: State) -> List<Unsent> {
  claim succeeds == terms.is_steward(user)
  claim if succeeds {
    every id: Text {
      result.any(it => it.member_id == id) == terms.awaits_notice(db, id)
    }
  }

  _ = access.steward(user)
  notice_mail.unsent(db)
}

// `seen_number` is that of the draw which the steward thinks is next, so a screen that's behind
// can't run a second one. The seed comes from the server, and she learns nothing of the result
// until it's saved. `was_warned` says that she has been told that a notice's mail is unsent.
export mutation run(
  _user: User,
  zone: ServerZone,
  seen_number: Seen<Int>,
  was_warned: Bool = false,
) -> After<Drawing, ()> {
  After(Drawing { seen_number, was_warned, zone, seed: Random.bytes(8).load_le64(0) })
}

data Drawing { seen_number: Seen<Int>, was_warned: Bool, zone: ServerZone, seed: u64 }

Drawing is backend.Change {
  // This is one transaction. So a claim is either saved before it, and holds its item, or comes
  // after it, and is told that the item has been won.
  fn save(self, user: User, edit db: State, edit tx: Tx) {
    spec club_day = @zone.to_local(old tx.now).date
    claim succeeds
      == (terms.is_steward(user)
        and @seen_number.value == old db.next_draw()
        and (old db.draw_day else club_day) <= club_day
        and (@was_warned or every id: Text { not terms.awaits_notice(old db, id) })
        and any number: Int { is_ready(old db, number, club_day) })
    claim if succeeds { db.draws.row(@seen_number.value)?.day == club_day }

    _ = access.steward(user)
    @seen_number.check_unchanged(
      db.next_draw(),
      message: "That draw has just been run. See the results.",
    )

    today = @zone.to_local(tx.now).date
    if db.draw_day is some(day) and today < day {
      fail calls.invalid("The draw was announced for a later day. Change that to run it sooner.")
    }

    needs_warning = not db.notices_to_send().is_empty()
    db.draw_day = none
    draw_ready_items(edit db, edit tx, today, @seed)

    // This comes last, so that she isn't invited to go on with a draw that would be refused anyway.
    if needs_warning and not @was_warned {
      fail calls.invalid("Nothing was drawn. A notice's mail is unsent, so read the warning first.")
    }
  }
}

// terms.stet says what each of these claims means.
fn draw_ready_items(edit db: State, edit tx: Tx, today: time.Date, seed: u64) {
  claim succeeds == any number: Int { is_ready(old db, number, today) }
  claim if succeeds { terms.just_ready_items_went(old db, db, today) }
  claim if succeeds {
    db.draws.row(old db.next_draw()) is some(draw)
      and draw.at == old tx.now
      and draw.run_by == old tx.user_id
      and terms.is_true_record(old db, draw, today)
      and terms.are_true_and_fair_turns(old db, db, draw.drawn)
  }

  // These two are harms that mustn't happen, whatever the order of the turns.
  claim if succeeds { terms.nobody_was_passed_over(old db, db, today) }
  claim if succeeds { terms.no_steward_won(old db, db) }

  lots = lots_to_draw(db, today)
  if lots.is_empty() { fail calls.invalid(why_nothing_is_ready(db)) }
  held_over = items_to_hold_over(db, today)
  past_winners = db.winners_this_season()
  winners = lottery.draw(lots, past_winners, seed)

  award(edit db, lots, winners, at: tx.now)
  for i, lot in lots { news.tell(db, edit tx, winners[i], lot.number, :won) }
  db.draws.insert(db.next_draw(), Draw {
    season: db.season.name,
    at: tx.now,
    day: today,
    run_by: tx.user_id,
    drawn: lots.map(lot => lot.number),
    held_over,
  })

  proof draw_is_true_and_fair(old db, db, today, lots, past_winners, winners)
}

fn lots_to_draw(db: State, today: time.Date) -> List<Lot> {
  claim every lot in result { is_lot_of(db, today, lot) }
  claim every number: Int {
    if is_ready(db, number, today) {
      any lot in result { lot.number == number }
    }
  }

  var lots = List<Lot>()
  cupboard = db.in_cupboard()
  for at, number in cupboard {
    invariant every lot in lots { is_lot_of(db, today, lot) }
    invariant every done in cupboard[..at] {
      if is_ready(db, done, today) {
        any lot in lots { lot.number == done }
      }
    }

    if not db.wait_is_over(number, today) { continue }
    entrants = entries.entrants(db, number)
    prove if not entrants.is_empty() {
      entrants.has(entrants[0]) and is_entrant(db, number, entrants[0])
    }

    if not db.is_on_hold(number) and not entrants.is_empty() { lots.push(Lot { number, entrants }) }
  }

  lottery.running_order(lots)
}

fn why_nothing_is_ready(db: State) -> Text {
  free = wanted_items(db).filter(number => not db.is_on_hold(number))
  match waiting.obstacle(free.map(number => db.notice_days.get(number))) {
    :no_entrants => "There's nothing to draw, since no free item has an entrant."
    :no_notice => "Nothing can be drawn yet. The free items with entrants need notice first."
    :waiting_until(day) => "Nothing can be drawn yet. The first free item with an entrant will be ready on {waiting.in_words(day)}."
  }
}

// Returns the items in the cupboard that have an entrant.
fn wanted_items(db: State) -> List<Int> {
  claim every number: Int { result.has(number) == terms.is_wanted(db, number) }

  db.in_cupboard().filter(number => entries.has_entrants(db, number))
}

// Returns the items that only a claim keeps out of the draw.
fn items_to_hold_over(db: State, today: time.Date) -> List<Int> {
  claim every number: Int { result.has(number) == terms.is_held_over(db, number, today) }

  db.in_cupboard().filter(number => {
    db.is_on_hold(number) and db.wait_is_over(number, today) and entries.has_entrants(db, number)
  })
}

fn award(edit db: State, lots: [Lot], winners: [Text], at: Moment) {
  // This only adds outcomes, and only for items that are free. The rules are proved from that.
  proved require winners.size == lots.size
  proved require every lot in lots { not has_open_claim(db, lot.number) }
  claim identical(db, State { ..old db, outcomes: db.outcomes })
  claim every number: Int {
    identical(db.outcomes.row(number), (old db.outcomes).row(number))
      or ((old db.outcomes).row(number) is none and not has_open_claim(old db, number))
  }

  claim lots.all_distinct(lot => lot.number)
  claim are_awarded(old db, db, lots, winners, lots.size)
  claim every number: Int {
    identical(db.outcomes.row(number), (old db.outcomes).row(number))
      or any lot in lots { lot.number == number }
  }

  for i, lot in lots {
    invariant identical(db, State { ..old db, outcomes: db.outcomes })
    invariant every id: Text {
      terms.has_won(db, id) == (terms.has_won(old db, id) or winners[..i].has(id))
    }

    invariant are_awarded(old db, db, lots, winners, i)
    invariant lots[..i].all_distinct(done => done.number)

    save_win(edit db, lot, winners[i], at)
  }
}

fn save_win(edit db: State, lot: Lot, winner: Text, at: Moment) {
  claim identical(db, State { ..old db, outcomes: db.outcomes })
  claim db.outcomes.differs_only_at(old db.outcomes, lot.number)
  claim (old db).outcomes.row(lot.number) is none
  claim win_of(db, lot.number) is some(win) and is_win_for(old db, lot, [], winner, win)
  claim every id: Text {
    terms.has_won(db, id) == (terms.has_won(old db, id) or id == winner)
  }

  entrants = lot.entrants.map(id => Entrant { id, had_won: db.has_won(id) })
  win = Win { season: db.season.number, winner, entrants }
  db.outcomes.insert(lot.number, Outcome { at, fate: :won(win) })
}

// How the draw's claims follow from what the lottery promises about its lists.
part of draws

spec fn is_lot_of(db: State, today: time.Date, lot: Lot) -> Bool {
  is_ready(db, lot.number, today) and terms.are_entrants(db, lot.number, lot.entrants)
}

spec fn is_win_for(before: State, lot: Lot, earlier: [Text], winner: Text, win: Win) -> Bool {
  win.season == before.season.number
    and win.winner == winner
    and win.entrants.map(entrant => entrant.id) == lot.entrants
    and every entrant in win.entrants {
      entrant.had_won == (terms.has_won(before, entrant.id) or earlier.has(entrant.id))
    }
}

// The first `count` lots have had their wins saved.
spec fn are_awarded(before: State, after: State, lots: [Lot], winners: [Text], count: Int) -> Bool {
  count <= lots.size and count <= winners.size and every turn in 0..count {
    win_of(after, lots[turn].number) is some(win)
      and is_win_for(before, lots[turn], winners[..turn], winners[turn], win)
  }
}

proof fn draw_is_true_and_fair(
  before: State,
  after: State,
  today: time.Date,
  lots: [Lot],
  past_winners: [Text],
  winners: [Text],
) {
  spec drawn = lots.map(lot => lot.number)

  require every lot in lots { is_lot_of(before, today, lot) }
  require every number: Int {
    if is_ready(before, number, today) {
      any lot in lots { lot.number == number }
    }
  }

  require lots.all_distinct(lot => lot.number), are_awarded(before, after, lots, winners, lots.size)
  require every turn in 0..lots.size { lots[turn].entrants.has(winners[turn]) }
  require every turn in 0..lots.size {
    lottery.is_fair(lots[turn], winners[turn], past_winners + winners[..turn])
  }

  require every id: Text {
    past_winners.has(id) == (before.people.row(id) is not none and terms.has_won(before, id))
  }

  require after.season.number == before.season.number
  require every id: Text {
    if terms.has_won(before, id) { terms.has_won(after, id) }
  }

  claim drawn.all_distinct(number => number)
  claim every number: Int { drawn.has(number) == is_ready(before, number, today) }
  claim terms.are_true_and_fair_turns(before, after, drawn)
  claim terms.nobody_was_passed_over(before, after, today)

  prove every number: Int { drawn.has(number) == is_ready(before, number, today) }
  prove every turn in 0..lots.size {
    terms.is_true_win(before, after, drawn[..turn], drawn[turn])
      and terms.is_fair_win(before, after, drawn[..turn], drawn[turn])
  } by {
    win_is_true_and_fair(before, after, today, lots, past_winners, winners, turn)
  }

  prove every id: Text { not terms.was_passed_over(before, after, today, id) } by {
    fair_turns_pass_nobody_over(before, after, today, drawn, id)
  }
}

proof fn win_is_true_and_fair(
  before: State,
  after: State,
  today: time.Date,
  lots: [Lot],
  past_winners: [Text],
  winners: [Text],
  turn: Int,
) {
  require 0 <= turn < lots.size, are_awarded(before, after, lots, winners, lots.size)
  require is_lot_of(before, today, lots[turn]), lots[turn].entrants.has(winners[turn])
  require every id: Text {
    past_winners.has(id) == (before.people.row(id) is not none and terms.has_won(before, id))
  }

  require lottery.is_fair(lots[turn], winners[turn], past_winners + winners[..turn])

  spec earlier = lots.map(lot => lot.number)[..turn]
  claim terms.is_true_win(before, after, earlier, lots[turn].number)
  claim terms.is_fair_win(before, after, earlier, lots[turn].number)

  prove every i in 0..turn { win_of(after, earlier[i])?.winner == winners[i] }
}

proof fn fair_turns_pass_nobody_over(
  before: State,
  after: State,
  today: time.Date,
  drawn: [Int],
  id: Text,
) {
  require every number: Int { drawn.has(number) == is_ready(before, number, today) }
  require terms.are_true_and_fair_turns(before, after, drawn)
  require after.season.number == before.season.number
  require if terms.has_won(before, id) { terms.has_won(after, id) }
  claim not terms.was_passed_over(before, after, today, id)

  if terms.has_won(after, id) { return }

  // Someone who ends with nothing had nothing at every turn, so whoever beat them had nothing
  // either.
  prove every turn in 0..drawn.size { not terms.had_won(before, after, drawn[..turn], id) }
}

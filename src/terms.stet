// What the words in the club's rules mean, for claims to use. Each is read straight from the rows,
// with no index and none of the code's helpers, so that a slip in the code can't change it too.
import time
import server/backend { User }
import ./roles { Role }
import ./state { CalledItem, ClaimStatus, Draw, State, Win }

// ## People

// Someone who has been let in, whether as a member or as a steward.
pub spec fn is_let_in(user: User) -> Bool { user.role >= Role.member.rank() }

pub spec fn is_steward(user: User) -> Bool { user.role >= Role.steward.rank() }

// ## At one moment

pub spec fn is_in_cupboard(db: State, number: Int) -> Bool {
  db.items.row(number) is not none and db.outcomes.row(number) is none
}

pub spec fn claim_status(db: State, number: Int, id: Text) -> ClaimStatus? {
  db.claims.row((number, id))?.status
}

pub spec fn has_open_claim(db: State, number: Int) -> Bool {
  any id: Text { claim_status(db, number, id) == :open }
}

pub spec fn is_entrant(db: State, number: Int, id: Text) -> Bool {
  db.entries.row((number, id)) is not none
    and db.people.row(id)?.has_left == false
    and db.stewards.row(id) is none
}

// `ids` has each entrant once, and nobody else.
pub spec fn are_entrants(db: State, number: Int, ids: [Text]) -> Bool {
  ids.all_distinct(id => id) and every id: Text { ids.has(id) == is_entrant(db, number, id) }
}

pub spec fn win_of(db: State, number: Int) -> Win? {
  if db.outcomes.row(number)?.fate is some(:won(win)) { win } else { none }
}

pub spec fn has_won(db: State, id: Text) -> Bool {
  any number: Int {
    win_of(db, number) is some(win) and win.winner == id and win.season == db.season.number
  }
}

pub spec fn needs_notice(db: State, number: Int) -> Bool {
  is_in_cupboard(db, number) and db.notice_days.row(number) is none
}

pub spec fn is_still_to_send(db: State, id: Text, notice_number: Int) -> Bool {
  db.unsent_notices.row((id, notice_number)) is not none and db.people.row(id)?.has_left != true
}

pub spec fn awaits_notice(db: State, id: Text) -> Bool {
  any notice_number: Int { is_still_to_send(db, id, notice_number) }
}

// It's the 14th day after the item's notice, or later.
pub spec fn wait_is_over(db: State, number: Int, today: time.Date) -> Bool {
  db.notice_days.row(number) is some(day) and day.day_number() + 14 <= today.day_number()
}

pub spec fn is_wanted(db: State, number: Int) -> Bool {
  is_in_cupboard(db, number) and any id: Text { is_entrant(db, number, id) }
}

// A free item that has an entrant, and whose wait is over.
pub spec fn is_ready(db: State, number: Int, today: time.Date) -> Bool {
  is_wanted(db, number) and wait_is_over(db, number, today) and not has_open_claim(db, number)
}

// Only a claim keeps it out of the draw.
pub spec fn is_held_over(db: State, number: Int, today: time.Date) -> Bool {
  is_wanted(db, number) and wait_is_over(db, number, today) and has_open_claim(db, number)
}

// What a last call for `day` lists. A claim makes no difference to it.
pub spec fn is_true_list(db: State, day: time.Date, items: [CalledItem]) -> Bool {
  items.strictly_sorted((a, b) => a.number < b.number)
    and every number: Int {
      items.any(item => item.number == number)
        == (is_wanted(db, number) and wait_is_over(db, number, day))
    }
    and every item in items { is_true_line(db, item) }
}

pub spec fn is_true_line(db: State, item: CalledItem) -> Bool {
  db.items.row(item.number)?.title == item.title and any ids: List<Text> {
    are_entrants(db, item.number, ids) and ids.size == item.entrant_count
  }
}

// ## From before a draw to after it

pub spec fn went_to_an_entrant(before: State, after: State, number: Int) -> Bool {
  win_of(after, number) is some(win) and is_entrant(before, number, win.winner)
}

// Every item that was ready went to one of its entrants, and no other item went at all.
pub spec fn just_ready_items_went(before: State, after: State, today: time.Date) -> Bool {
  every number: Int {
    if is_ready(before, number, today) {
      went_to_an_entrant(before, after, number)
    } else {
      identical(after.outcomes.row(number), before.outcomes.row(number))
    }
  }
}

// No item went to someone who could decide the claims on it.
pub spec fn no_steward_won(before: State, after: State) -> Bool {
  every number: Int {
    if win_of(before, number) is none and win_of(after, number) is some(win) {
      before.stewards.row(win.winner) is none
    }
  }
}

// Whether someone had won this season by the time that a draw had given out the `earlier` items.
pub spec fn had_won(before: State, after: State, earlier: [Int], id: Text) -> Bool {
  has_won(before, id) or any number in earlier { win_of(after, number)?.winner == id }
}

// Nobody who had won by this item's turn beat an entrant who hadn't.
pub spec fn is_fair_win(before: State, after: State, earlier: [Int], number: Int) -> Bool {
  win = win_of(after, number) else return false
  not had_won(before, after, earlier, win.winner) or every id: Text {
    if is_entrant(before, number, id) { had_won(before, after, earlier, id) }
  }
}

pub spec fn is_true_win(before: State, after: State, earlier: [Int], number: Int) -> Bool {
  win = win_of(after, number) else return false
  win.season == before.season.number
    and are_entrants(before, number, win.entrants.map(entrant => entrant.id))
    and every entrant in win.entrants {
      entrant.had_won == had_won(before, after, earlier, entrant.id)
    }
}

// Each win's record says what really happened, and each win was fair at its turn.
pub spec fn are_true_and_fair_turns(before: State, after: State, drawn: [Int]) -> Bool {
  every turn in 0..drawn.size {
    is_true_win(before, after, drawn[..turn], drawn[turn])
      and is_fair_win(before, after, drawn[..turn], drawn[turn])
  }
}

pub spec fn is_true_record(before: State, draw: Draw, today: time.Date) -> Bool {
  draw.season == before.season.name
    and draw.day == today
    and draw.drawn.all_distinct(number => number)
    and every number: Int {
      draw.drawn.has(number) == is_ready(before, number, today)
        and draw.held_over.has(number) == is_held_over(before, number, today)
    }
}

pub spec fn nobody_was_passed_over(before: State, after: State, today: time.Date) -> Bool {
  every id: Text { not was_passed_over(before, after, today, id) }
}

// Someone still has nothing, though an item that they asked for went to a past winner, or to a
// member who took another that they'd asked for too.
pub spec fn was_passed_over(before: State, after: State, today: time.Date, id: Text) -> Bool {
  not has_won(after, id) and any number: Int {
    lost_to(before, after, today, id, number) is some(rival)
      and (has_won(before, rival) or any other: Int {
        other != number and lost_to(before, after, today, id, other) == rival
      })
  }
}

// Who won an item in this draw, if `id` had entered for it.
pub spec fn lost_to(before: State, after: State, today: time.Date, id: Text, number: Int) -> Text? {
  if is_ready(before, number, today) and is_entrant(before, number, id) {
    win_of(after, number)?.winner
  } else {
    none
  }
}

// The rules that every change has to follow. Each compares the data before a change with the data
// after it, and reads only the rows that changed. `State.rules` enforces them.
import server/saved_state { Tx }
import ./entries
import ./roles { Role }
import ./state { State }
import ./terms { is_entrant, is_ready, went_to_an_entrant }

fn is_by_steward(tx: Tx) -> Bool { tx.role >= Role.steward.rank() }

// People act only for themselves, except that the steward fills in the sample's invented members.
fn acts_for(before: State, tx: Tx, id: Str) -> Bool {
  id == tx.user_id or (state.is_invented(id) and is_by_steward(tx) and before.is_unused())
}

// ## Who may change what

pub fn stewards_work_is_hers(before: State, after: State, tx: Tx) -> Bool {
  is_steward = is_by_steward(tx)
  after.people.all_changes(before.people, (id, _, _) => is_steward or id == tx.user_id)
    and after.items.all_changes(before.items, (_, _, _) => is_steward)
    and after.details.all_changes(before.details, (_, _, _) => is_steward)
    and after.outcomes.all_changes(before.outcomes, (_, _, _) => is_steward)
    and after.collected.all_changes(before.collected, (_, _, _) => is_steward)
    and after.draws.all_changes(before.draws, (_, _, _) => is_steward)
    and (is_steward or (after.season == before.season and after.draw_day == before.draw_day))
}

pub fn entries_are_own(before: State, after: State, tx: Tx) -> Bool {
  after.entries.all_changes(before.entries, (key, _, _) => acts_for(before, tx, key.1))
}

pub fn claims_move_in_order(before: State, after: State, tx: Tx) -> Bool {
  after.claims.all_changes(before.claims, (key, old_claim, new_claim) => {
    is_claimant = acts_for(before, tx, key.1)
    match (old_claim?.status, new_claim?.status) {
      (none | some(:withdrawn), some(:open)) | (some(:open), some(:withdrawn)) => is_claimant
      (some(:open), some(:upheld | :rejected)) | (some(:rejected), some(:open)) =>
        is_by_steward(tx) and not is_claimant
      else => false
    }
  })
}

// ## What the club is promised

pub fn claims_leave_entries_intact(before: State, after: State) -> Bool {
  entries_are_intact = after.entries.all_old_rows(before.entries, _ => false)
  after.claims.all_changes(before.claims, (_, _, _) => entries_are_intact)
}

// Only a return may settle an item's claims in the same change that takes it out.
pub fn held_items_stay(before: State, after: State) -> Bool {
  after.outcomes.all_changes(before.outcomes, (number, _, outcome) => {
    outcome?.fate == :returned or not (before.is_on_hold(number) or after.is_on_hold(number))
  })
}

pub fn returns_follow_claims(before: State, after: State) -> Bool {
  after.outcomes.all_changes(before.outcomes, (number, _, outcome) => {
    owners = after.claims.all().under(number).values().count(made => made.status is :upheld)
    outcome?.fate != :returned or (owners == 1 and not after.is_on_hold(number))
  })
}

pub fn results_are_final(before: State, after: State) -> Bool {
  after.outcomes.all_old_rows(before.outcomes, _ => false)
    and after.draws.all_old_rows(before.draws, _ => false)
    and after.items.all_changes(before.items, (number, _, _) => not before.outcomes.has(number))
    and after.details.all_changes(before.details, (number, _, _) => not before.outcomes.has(number))
    and after.entries.all_changes(before.entries, (key, _, _) => not before.outcomes.has(key.0))
    and after.claims.all_changes(before.claims, (key, _, _) => not before.outcomes.has(key.0))
}

// ## The draw

pub fn draws_miss_nothing(before: State, after: State) -> Bool {
  after.draws.all_changes(before.draws, (_, _, _) => gives_out_all(before, after))
}

fn gives_out_all(before: State, after: State) -> Bool {
  claim result == every number: Int {
    if is_ready(before, number) { went_to_an_entrant(before, after, number) }
  }

  cupboard = before.in_cupboard()
  for at, number in cupboard {
    invariant every done in cupboard[..at] {
      if is_ready(before, done) { went_to_an_entrant(before, after, done) }
    }

    entrants = entries.entrants(before, number)
    if before.is_on_hold(number) or entrants.is_empty() { continue }
    prove entrants.has(entrants[0]) and is_entrant(before, number, entrants[0])
    prove is_ready(before, number)
    some(:won(win)) = after.outcomes.get(number)?.fate else return false
    if not entrants.has(win.winner) { return false }
  }

  true
}

// The lottery is proved fair on the lists that it's given. This checks that they were the real
// ones.
pub fn winners_are_fair(before: State, after: State) -> Bool {
  after.outcomes.all_changes(before.outcomes, (number, _, outcome) => {
    some(:won(win)) = outcome?.fate else return true
    entrants = entries.entrants(before, number)
    entrants.has(win.winner)
      and (not before.has_won(win.winner) or entrants.all(id => after.has_won(id)))
  })
}

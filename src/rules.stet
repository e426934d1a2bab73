// The rules that every change has to follow. Each compares the data before a change with the data
// after it, and reads only the rows that changed. `State.rules` enforces them.
import server/saved_state { Tx }
import ./roles { Role }
import ./state { State }

fn is_by_steward(tx: Tx) -> Bool { tx.role >= Role.steward.rank() }

// ## Who may change what

pub fn stewards_work_is_hers(before: State, after: State, tx: Tx) -> Bool {
  is_steward = is_by_steward(tx)
  after.people.all_changes(before.people, (id, _, _) => is_steward or id == tx.user_id)
    and after.items.all_changes(before.items, (_, _, _) => is_steward)
    and after.details.all_changes(before.details, (_, _, _) => is_steward)
}

pub fn entries_are_own(before: State, after: State, tx: Tx) -> Bool {
  after.entries.all_changes(before.entries, (key, _, _) => key.1 == tx.user_id)
}

pub fn claims_move_in_order(before: State, after: State, tx: Tx) -> Bool {
  after.claims.all_changes(before.claims, (key, old_claim, new_claim) => {
    is_claimant = key.1 == tx.user_id
    match (old_claim?.status, new_claim?.status) {
      (none | some(:withdrawn), some(:open)) | (some(:open), some(:withdrawn)) => is_claimant
      else => false
    }
  })
}

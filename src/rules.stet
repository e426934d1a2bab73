// The rules that every change has to follow, whichever mutation, job or sign-up made it. If one is
// broken, nothing is saved. Each `proved require` also has the prover show that no change can break
// that rule.
import server/saved_state { Tx }
import ./roles { Role }
import ./state { State }

pub fn check_change(before: State, after: State, edit tx: Tx) {
  // A new table won't compile until it's listed here. Give it a rule below.
  State { people: _, items: _, details: _, entries: _ } = after

  check_steward(before, after, edit tx)
  check_entries(before, after, edit tx)
}

fn is_by_steward(tx: Tx) -> Bool { tx.role >= Role.steward.rank() }

fn check_steward(before: State, after: State, edit tx: Tx) {
  only_own_name = after.people.all_changes(before.people, (id, _, _) => id == tx.user_id)
  tx.guard_rule("only a steward can set someone else's name", only_own_name or is_by_steward(tx))

  is_allowed = is_by_steward(tx)
  by_steward = after.items.all_changes(before.items, (_, _, _) => is_allowed)
    and after.details.all_changes(before.details, (_, _, _) => is_allowed)
  kept_by_steward = tx.keeps_rule("only a steward lists or changes an item", by_steward)
  proved require kept_by_steward
}

fn check_entries(before: State, after: State, edit tx: Tx) {
  only_own = after.entries.all_changes(before.entries, (key, _, _) => key.1 == tx.user_id)
  kept_only_own = tx.keeps_rule("only a member makes or withdraws their entry", only_own)
  proved require kept_only_own
}

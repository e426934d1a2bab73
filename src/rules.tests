// These tests break each rule on purpose. The mutations never do, so nothing else would notice if a
// rule were weakened or removed.
import time
import server/private_rows { Private }
import ./state { Claim, ClaimStatus, Detail, Item, Person }

const long_ago = Moment.epoch()

fn flask() -> Item {
  Item { title: "Flask", kind: :flask, place: "Dock", found_on: time.date(long_ago) }
}

// Ann has entered for items 1 and 2, and Bo has claimed item 2.
fn cupboard() -> State {
  var db = State {}
  for number in 1..=2 {
    db.items.insert(number, flask())
    db.entries.insert((number, "ann"), long_ago)
  }

  set_claim(edit db, 2, "bo", :open)
  db
}

fn set_claim(edit db: State, number: Int, claimant: Text, status: ClaimStatus) {
  description = Private<Detail>.new(claimant, "A dent")
  db.claims.put((number, claimant), Claim { description, made_at: long_ago, status })
}

// Returns whether the rules let someone make this edit to the cupboard. Sue is the steward.
fn allows(user_id: Str, make_edit: fn(edit State)) -> Bool {
  role: Role = if user_id == "sue" { :steward } else { :member }
  before = cupboard()
  var after = copy before, tx = saved_state.fake_tx(user_id, long_ago, role.rank())
  make_edit(edit after)
  saved_state.run_rules(before, after, edit tx)
  tx.broken_rule is none
}

test "only a steward can set someone else's name" {
  expect allows(each("ann", "sue"), db => db.people.put("ann", Person { name: "Ann" }))
  expect not allows("bo", db => db.people.put("ann", Person { name: "Ann" }))
}

test "only a steward lists or changes an item" {
  expect allows("sue", db => db.items.put(9, flask()))
  expect not allows("ann", db => db.items.put(9, flask()))
  expect not allows("ann", db => db.items.remove(1))
  expect not allows("ann", db => db.details.put(1, Private<Detail>.new("ann", "A dent")))
}

test "only a member makes or withdraws their entry" {
  expect allows("ann", db => db.entries.remove((1, "ann")))
  expect allows("bo", db => db.entries.put((1, "bo"), long_ago))
  expect not allows(each("bo", "sue"), db => db.entries.remove((1, "ann")))
  expect not allows(each("ann", "sue"), db => db.entries.put((1, "bo"), long_ago))
}

test "only its claimant makes or withdraws a claim, and nobody deletes one" {
  expect allows("bo", db => set_claim(edit db, 1, "bo", :open))
  expect allows("bo", db => set_claim(edit db, 2, "bo", :withdrawn))
  expect not allows(each("ann", "sue"), db => set_claim(edit db, 1, "bo", :open))
  expect not allows(each("ann", "sue"), db => set_claim(edit db, 2, "bo", :withdrawn))
  expect not allows(each("bo", "sue"), db => db.claims.remove((2, "bo")))
}

// These tests break each rule in `State.rules` on purpose. The mutations never do, so nothing else
// would notice if a rule were weakened or removed. The same works for a rule that you add.

fn flask() -> Item {
  Item { title: "Flask", kind: :flask, place: "Dock", found_on: time.date(Moment.epoch()) }
}

// Returns whether the rules let `user_id` make this edit to a cupboard that holds one flask.
fn is_allowed(user_id: Str, role: Int = 0, make_edit: fn(edit State)) -> Bool {
  var before = State {}
  before.items.insert(1, flask())
  var after = copy before, tx = saved_state.fake_tx(user_id, Moment.epoch(), role)
  make_edit(edit after)
  saved_state.run_rules(before, after, edit tx)
  tx.broken_rule is none  // It's an Error, whose text() is the rule's message, or else its name.
}

test "only a steward can set someone else's name" {
  expect is_allowed("ann", db => db.people.put("ann", Person { name: "Ann" }))
  expect not is_allowed("bo", db => db.people.put("ann", Person { name: "Ann" }))
  expect is_allowed("bo", Role.steward.rank(), db => db.people.put("ann", Person { name: "Ann" }))
}

test "only a steward lists or changes an item" {
  expect is_allowed("sue", Role.steward.rank(), db => db.items.put(2, flask()))
  expect not is_allowed("ann", db => db.items.put(2, flask()))
  expect not is_allowed("ann", db => db.items.remove(1))
  expect not is_allowed("ann", db => db.details.put(1, Private<Detail>.new("ann", "A dent")))
}

// "I'd like it." Entering twice is the same as entering once, so nobody has two tickets.
import calls
import server/backend { Tx, User }
import ./access
import ./state { State }
import ./terms

export mutation enter(user: User, edit db: State, edit tx: Tx, number: Int) {
  claim succeeds
    == (terms.is_let_in(user)
      and not terms.is_steward(user)
      and terms.is_in_cupboard(old db, number)
      and terms.claim_status(old db, number, user.id) != :open)
  claim if succeeds { db.entries.row((number, tx.user_id)) is not none }
  claim db.entries.differs_only_at(old db.entries, (number, tx.user_id))

  access.permit(db, access.viewer(user), number, :enter)
  if not db.entries.has((number, tx.user_id)) { db.entries.insert((number, tx.user_id), tx.now) }
}

export mutation withdraw(user: User, edit db: State, edit tx: Tx, number: Int) {
  claim succeeds == (terms.is_let_in(user) and terms.is_in_cupboard(old db, number))
  claim if succeeds { db.entries.row((number, tx.user_id)) is none }
  claim db.entries.differs_only_at(old db.entries, (number, tx.user_id))

  access.permit(db, access.viewer(user), number, :withdraw_entry)
  db.entries.remove((number, tx.user_id))
}

// Returns the ids of an item's entrants, earliest first. A steward isn't one, and nor is someone
// who has left the club, though their entry counts again once they're a member.
pub fn entrants(db: State, number: Int) -> List<Text> {
  claim every id: Text { result.has(id) == terms.is_entrant(db, number, id) }

  // Nobody has two tickets.
  claim result.all_distinct(id => id)

  entered = db.entries.all().under(number).to_list()
  prove entered.all_distinct(row => row.0.1)
  prove every id: Text {
    entered.map(row => row.0).has((number, id)) == (db.entries.row((number, id)) is not none)
  }

  ids = entered.sorted_by(((_, made_at)) => made_at).map(((key, _)) => key.1)
  prove ids.all_distinct(id => id)
  prove every id: Text { ids.has(id) == (db.entries.row((number, id)) is not none) }
  ids.filter(id => db.people.get(id)?.has_left == false and not db.stewards.has(id))
}

pub fn has_entrants(db: State, number: Int) -> Bool {
  claim result == any id: Text { terms.is_entrant(db, number, id) }

  ids = entrants(db, number)
  not ids.is_empty()
}

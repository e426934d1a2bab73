// "I'd like it." Entering twice is the same as entering once, so nobody has two tickets.
import calls
import server/backend { Tx, User }
import ./access
import ./state { State }

export mutation enter(user: User, edit db: State, edit tx: Tx, number: Int) {
  access.permit(db, access.viewer(user), number, :enter)
  if not db.entries.has((number, tx.user_id)) { db.entries.insert((number, tx.user_id), tx.now) }
}

export mutation withdraw(user: User, edit db: State, edit tx: Tx, number: Int) {
  access.permit(db, access.viewer(user), number, :withdraw_entry)
  db.entries.remove((number, tx.user_id))
}

// Returns the ids of an item's entrants, earliest first. Someone who has left the club isn't one,
// though their entry counts again if they come back.
pub fn entrants(db: State, number: Int) -> List<Text> {
  var entered = db.entries.all().under(number).map(row => (row.value(), row.key().1))
  entered.sort()
  entered.map(((_, id)) => id).filter(id => db.people.get(id)?.has_left == false)
}

// Who may see and do what. Queries and mutations ask these functions, and don't test the user
// themselves.
import calls
import ./state { Item, State }

pub fn item(db: State, number: Int) -> Item {
  db.items.get(number) else fail calls.not_found("There's no item with that number.")
}

// Who may see and do what. Queries and mutations ask these functions, and don't test the user
// themselves.
import calls
import server/backend { Staff, User }
import server/private_rows { Private }
import ./roles { Role }
import ./state { Detail, Item, State }

// Someone who has been let in. Only this module can make one, so a query can't ask as someone else.
pub check Viewer { pub readonly id: Text, pub readonly is_steward: Bool }

pub fn viewer(user: User) -> Viewer {
  claim succeeds == (user.role >= Role.member.rank())
  claim if succeeds {
    result.id == user.id and result.is_steward == (user.role >= Role.steward.rank())
  }

  if user.role < Role.member.rank() {
    fail calls.forbidden("You've asked to join. The steward hasn't let you in yet.")
      .with_code("waiting")
  }

  Viewer { id: user.id, is_steward: user.role >= Role.steward.rank() }
}

pub fn steward(staff: Staff) -> Viewer { viewer(User.of_staff(staff)) }

pub fn item(db: State, _viewer: Viewer, number: Int) -> Item {
  db.items.get(number) else fail calls.not_found("There's no item with that number.")
}

// What a member can do about an item.
pub type Action = enter | withdraw_entry

// Returns why someone may not do `action`, or none if they may. The chart asks this too, so the
// page offers only what the server would allow.
pub fn refusal(who: Viewer, action: Action) -> Str? { refusals(action, who.is_steward) }

table refusals(action: Action, is_steward: Bool) -> Str? {
  :enter | true => "The steward can't take part in her own draw."
  _      | _    => none
}

pub fn permit(db: State, who: Viewer, number: Int, action: Action) {
  _ = item(db, who, number)
  if refusal(who, action) is some(reason) { fail calls.forbidden(reason) }
}

pub fn hidden_detail(db: State, who: Viewer, number: Int) -> Detail {
  claim if succeeds { who.is_steward }

  if not who.is_steward {
    fail calls.forbidden("Only the steward may see the hidden detail.")
  }

  stored = db.details.get(number) else fail calls.not_found("There's no item with that number.")
  stored.read(private_rows.read_as(stored.owner)) else never
}

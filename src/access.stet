// Who may see and do what. Queries and mutations ask these functions, and don't test the user
// themselves.
import calls
import server/backend { User }
import server/private_rows { Private }
import ./roles { Role }
import ./state { Claim, ClaimStatus, Detail, Fate, Item, State }

// Someone who has been let in. Only this module can make one, so a query can't ask as someone else.
pub check Viewer { pub readonly id: Text, pub readonly is_steward: Bool }

pub fn viewer(user: User) -> Viewer {
  claim succeeds == (user.role >= Role.member.rank())
  claim if succeeds {
    result.id == user.id and result.is_steward == (user.role >= Role.steward.rank())
  }

  if user.role < Role.member.rank() {
    fail calls.forbidden("You've asked to join. The steward hasn't let you in yet.")
      .with_code("waiting")
  }

  Viewer { id: user.id, is_steward: user.role >= Role.steward.rank() }
}

pub fn steward(user: User) -> Viewer {
  claim succeeds == (user.role >= Role.steward.rank())

  who = viewer(user)
  if not who.is_steward { fail calls.forbidden("That's only for the steward.") }
  who
}

pub fn item(db: State, _viewer: Viewer, number: Int) -> Item {
  db.items.get(number) else fail calls.not_found("There's no item with that number.")
}

// For a number that came from the store, and not from a request.
pub fn listed_item(db: State, _viewer: Viewer, number: Int) -> Item {
  db.items.get(number) else panic("items are never deleted")
}

pub fn draw(db: State, _viewer: Viewer, number: Int) -> state.Draw {
  db.draws.get(number) else fail calls.not_found("There's no draw with that number.")
}

// Once an item has left the cupboard, nobody can do anything more about it.
pub fn check_in_cupboard(db: State, number: Int) {
  if db.outcomes.get(number) is some(outcome) { fail calls.forbidden(why_gone(outcome.fate)) }
}

table why_gone(fate: Fate) -> Literal {
  :won(_)   => "That item has been won in a draw, and the result is final."
  :returned => "That item has gone back to its owner."
  :removed  => "That item has been taken off the chart."
}

// ## Answering an item

pub type Action = enter | withdraw_entry | make_claim | withdraw_claim

// Returns why someone may not do `action`, or none if they may. The chart asks this too, so the
// page offers only what the server would allow.
pub fn refusal(db: State, who: Viewer, number: Int, action: Action) -> Literal? {
  if db.outcomes.get(number) is some(outcome) { return why_gone(outcome.fate) }
  refusals(action, who.is_steward, own_claim_status(db, who, number))
}

// The first row that matches wins.
table refusals(action: Action, is_steward: Bool, own_claim: ClaimStatus?) -> Literal? {
  :enter          | true | _                => "The steward can't take part in her own draw."
  :make_claim     | true | _                => "The steward can't claim, since she knows the detail."
  :enter          | _    | some(:open)      => "You've told the steward that this is yours."
  :make_claim     | _    | some(:open)      => "You've already claimed this."
  :make_claim     | _    | some(:rejected)  => "Your claim was rejected. Speak to the steward."
  :make_claim     | _    | some(:withdrawn) => "You withdrew your one claim. Speak to the steward."
  :make_claim     | _    | some(:upheld)    => "The steward has already agreed that it's yours."
  :withdraw_claim | _    | some(:open)      => none
  :withdraw_claim | _    | _                => "You have no open claim on that item."
  _               | _    | _                => none
}

pub fn permit(db: State, who: Viewer, number: Int, action: Action) {
  _ = item(db, who, number)
  if refusal(db, who, number, action) is some(reason) { fail calls.forbidden(reason) }
}

// ## Hidden details and claims

pub fn hidden_detail(db: State, who: Viewer, number: Int) -> Detail {
  claim if succeeds { who.is_steward }

  if not who.is_steward {
    fail calls.forbidden("Only the steward may see the hidden detail.")
  }

  stored = db.details.get(number) else fail calls.not_found("There's no item with that number.")
  unseal(who, stored) else never
}

// Even a claim that's withdrawn or rejected counts, since it can be reopened.
pub fn check_may_change_detail(db: State, steward: Viewer, number: Int) {
  if own_claim_status(db, steward, number) is not none {
    fail calls.forbidden(
      "Nothing was saved. You've claimed this item, so another steward has to change its hidden detail."
    )
  }
}

// This is the only way to read a hidden detail, or the description in a claim.
pub fn unseal(who: Viewer, stored: Private<Detail>) -> Detail? {
  claim (result is not none) == (who.is_steward or stored.owner == who.id)

  reader = private_rows.read_as(if who.is_steward { stored.owner } else { who.id })
  try stored.read(reader)
}

// A claim that its reader is allowed to see.
pub data UnsealedClaim {
  number: Int,
  claimant_id: Text,
  description: Text,
  made_at: Moment,
  status: ClaimStatus,
}

pub fn own_claims(db: State, who: Viewer) -> List<UnsealedClaim> {
  keys = claimed_by(db, who.id).map(number => (number, who.id))
  unseal_claims(who, keys.map(key => (key, db.claims.get(key) else panic("it was just found"))))
}

// Returns the numbers of the items that someone has claimed.
pub fn claimed_by(db: State, id: Text) -> List<Int> {
  claim every number: Int {
    result.has(number) == (db.claims.row((number, id)) is not none)
  }

  claim result.strictly_sorted((a, b) => a < b)

  keys = db.claims.all_with_key(it => it.claimant, id).keys()
  prove every key in keys { key.1 == id }

  keys.map(key => key.0)
}

pub fn claims_on(db: State, who: Viewer, number: Int) -> List<UnsealedClaim> {
  unseal_claims(who, db.claims.all().under(number).to_list())
}

// A steward may have claimed an item before she took the job. She never decides that claim, and
// while it's open she doesn't decide a rival's either.
pub fn claim_to_decide(db: State, who: Viewer, number: Int, claimant_id: Text) -> Claim {
  if not who.is_steward { fail calls.forbidden("Only the steward can decide a claim.") }
  check_in_cupboard(db, number)
  if claimant_id == who.id or own_claim_status(db, who, number) == :open {
    fail calls.forbidden("You've claimed this item yourself, so another steward has to decide.")
  }

  db.claims.get((number, claimant_id)) else fail calls.not_found("There's no such claim.")
}

pub fn own_claim_status(db: State, who: Viewer, number: Int) -> ClaimStatus? {
  db.claims.get((number, who.id))?.status
}

// Returns whom an item is to be handed to. A winner is public, but an owner is named by a claim.
pub fn keeper(db: State, who: Viewer, number: Int) -> Text? {
  match (try db.outcomes.get(number)).fate {
    :won(win) => win.winner
    :returned if not who.is_steward => if own_claim_status(db, who, number) == :upheld {
      who.id
    } else {
      none
    }
    :returned => claims_on(db, who, number).first_where(made => made.status is :upheld)?.claimant_id
    :removed => none
  }
}

// Even that an item is on hold would give a claim away. To anyone else it looks like any other.
pub fn sees_hold(db: State, who: Viewer, number: Int) -> Bool {
  if who.is_steward { db.is_on_hold(number) } else { own_claim_status(db, who, number) == :open }
}

// Leaves out the claims that `who` may not see.
fn unseal_claims(who: Viewer, rows: [((Int, Text), Claim)]) -> List<UnsealedClaim> {
  rows.filter_map(((key, row)) => UnsealedClaim {
    number: key.0,
    claimant_id: key.1,
    description: try unseal(who, row.description),
    made_at: row.made_at,
    status: row.status,
  })
}

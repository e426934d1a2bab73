// The steward compares each claim with the hidden detail, and returns the item or puts it back.
import calls { Seen }
import server/backend { Tx, User }
import ./access { Viewer }
import ./account
import ./news
import ./state { ClaimStatus, Kind, Outcome, State }
import ./terms { claim_status }

pub data Statement {
  key claimant_id: Text,
  claimant: Text,
  has_been_steward: Bool,
  description: Text,
  made_at: Moment,
  status: ClaimStatus,
}

// An item and all the claims on it. A decision is refused if any of this has changed since the
// steward saw it, so she can't return an item past a rival's claim that she hasn't read.
pub data Case {
  key number: Int,
  title: Text,
  kind: Kind,
  hidden_detail: Text,
  statements: List<Statement>,
}

// Every item in the cupboard that has been claimed, even if its claims are settled.
export query cases(user: User, db: State) -> List<Case> {
  steward = access.steward(user)
  db.in_cupboard()
    .map(number => case_for(db, steward, number))
    .filter(case => not case.statements.is_empty())
}

export query open_count(user: User, db: State) -> Int {
  cases(user, db).sum(case => case.statements.count(made => made.status is :open))
}

// Returns the item to this claimant, and rejects any other claims on it.
export mutation uphold(
  user: User,
  edit db: State,
  edit tx: Tx,
  seen: Seen<Case>,
  claimant_id: Text,
) {
  claim if succeeds { claim_status(db, seen.value.number, claimant_id) == :upheld }

  number = seen.value.number
  decide(edit db, access.steward(user), seen, claimant_id, was: [:open], becomes: :upheld)
  news.tell(db, edit tx, claimant_id, number, :upheld)
  for (_, rival_id) in db.claims.all_with_key(it => it.open_on, number).keys() {
    news.tell(db, edit tx, rival_id, number, :rejected)
  }

  reject_open_claims(edit db.claims, number)
  db.outcomes.insert(number, Outcome { at: tx.now, fate: :returned })
}

export mutation reject(
  user: User,
  edit db: State,
  edit tx: Tx,
  seen: Seen<Case>,
  claimant_id: Text,
) {
  // That claim is rejected, and nothing else changes, so a rival's claim still holds the item.
  claim if succeeds {
    claim_status(db, seen.value.number, claimant_id) == :rejected
      and db.claims.differs_only_at(old db.claims, (seen.value.number, claimant_id))
      and identical(db, State { ..old db, claims: db.claims })
  }

  decide(edit db, access.steward(user), seen, claimant_id, was: [:open], becomes: :rejected)
  news.tell(db, edit tx, claimant_id, seen.value.number, :rejected)
}

// A member has only one claim on an item, so this is how a wrong rejection or withdrawal is mended.
export mutation reopen(user: User, edit db: State, seen: Seen<Case>, claimant_id: Text) {
  decide(
    edit db,
    access.steward(user),
    seen,
    claimant_id,
    was: [:rejected, :withdrawn],
    becomes: :open,
  )
}

fn decide(
  edit db: State,
  steward: Viewer,
  seen: Seen<Case>,
  claimant_id: Text,
  was: [ClaimStatus],
  becomes: ClaimStatus,
) {
  number = seen.value.number
  var decided = access.claim_to_decide(db, steward, number, claimant_id)
  seen.check_unchanged(
    case_for(db, steward, number),
    message: "That item or its claims have just changed. Read them again before you decide.",
  )
  if not was.has(decided.status) { fail calls.invalid("That claim is {decided.status.name}.") }
  decided.status = becomes
  if becomes is :open { decided.times_reopened += 1 }
  db.claims.put((number, claimant_id), decided)
}

fn reject_open_claims(edit claims: state.Claims, number: Int) {
  // The rules are proved from this account of what the loop changes.
  claim every key: (Int, Text) {
    identical(claims.row(key), (old claims).row(key))
      or (key.0 == number
        and (old claims).row(key) is some(made)
        and made.status is :open
        and identical(claims.row(key), some(state.Claim { ..made, status: :rejected })))
  }

  claim every id: Text { claims.row((number, id))?.status != :open }

  keys = claims.all().under(number).keys()
  for done, (_, claimant_id) in keys {
    invariant every i in 0..done { claims.row(keys[i])?.status != :open }

    if claims.get((number, claimant_id)) is some(made) and made.status is :open {
      claims.put((number, claimant_id), state.Claim { ..made, status: :rejected })
    }
  }
}

fn case_for(db: State, steward: Viewer, number: Int) -> Case {
  item = access.item(db, steward, number)
  statements = access.claims_on(db, steward, number)
    .sorted_by(made => made.made_at)
    .map(made => Statement {
      claimant_id: made.claimant_id,
      claimant: account.name_of(db, made.claimant_id),
      has_been_steward: db.has_been_steward(made.claimant_id),
      description: made.description,
      made_at: made.made_at,
      status: made.status,
    })

  hidden_detail = access.hidden_detail(db, steward, number)
  Case { number, title: item.title, kind: item.kind, hidden_detail, statements }
}

// "That's mine", from the member's side. decisions.stet has the steward's.
import server/backend { Tx, User }
import server/private_rows { Private }
import ./access
import ./state { Claim, ClaimStatus, Detail, State }
import ./terms { claim_status }

pub data OwnClaim { key number: Int, title: Text, description: Text, status: ClaimStatus }

// The newest item comes first.
export query mine(user: User, db: State) -> List<OwnClaim> {
  viewer = access.viewer(user)
  access.own_claims(db, viewer).reversed().map(own => OwnClaim {
    number: own.number,
    title: access.item(db, viewer, own.number).title,
    description: own.description,
    status: own.status,
  })
}

// The description is never compared with the hidden detail here, so a reply can't confirm a guess.
export mutation make(user: User, edit db: State, edit tx: Tx, number: Int, description: Detail) {
  claim succeeds
    == (terms.is_let_in(user)
      and not terms.is_steward(user)
      and terms.is_in_cupboard(old db, number)
      and claim_status(old db, number, user.id) is none)
  claim if succeeds { claim_status(db, number, user.id) == :open }

  // The steward reads just what was written, and no other claim is touched.
  claim if succeeds {
    db.claims.row((number, user.id))?.description == Private(user.id, description)
      and db.claims.differs_only_at(old db.claims, (number, user.id))
  }

  access.permit(db, access.viewer(user), number, :make_claim)
  made = Claim { description: Private(user.id, description), made_at: tx.now, status: :open }
  db.claims.insert((number, user.id), made)
}

export mutation withdraw(user: User, edit db: State, number: Int) {
  claim succeeds
    == (terms.is_let_in(user)
      and terms.is_in_cupboard(old db, number)
      and claim_status(old db, number, user.id) == :open)
  claim if succeeds { claim_status(db, number, user.id) == :withdrawn }
  claim db.claims.differs_only_at(old db.claims, (number, user.id))

  access.permit(db, access.viewer(user), number, :withdraw_claim)
  _ = db.claims.update((number, user.id), own => { own.status = :withdrawn })
}

// Proves that no reply tells a member a hidden detail, or anything about someone else's claim.
// Nothing calls this code. It asks the same thing of two stores that differ only in those secrets.
part proofs/privacy

import time
import server/backend { Now, ServerZone, Tx, User }
import ./access
import ./account
import ./chart
import ./claims
import ./decisions
import ./draws
import ./entries
import ./fair_notice
import ./handovers
import ./items
import ./last_call
import ./results
import ./sample
import ./seasons
import ./state { Detail, State }
import ./terms

// The hidden details may differ in any way, and so may other people's claims: who made them, on
// what, in which words, how they stand, and whether there are any. So may the list of former
// stewards, by which the desk marks a claim.
pub spec fn differ_only_in_secrets(user: User, db: State, other: State) -> Bool {
  not terms.is_steward(user)
    and identical(other, State {
      ..db,
      details: other.details,
      claims: other.claims,
      former_stewards: other.former_stewards,
    })
    and every number: Int {
      identical(db.claims.row((number, user.id)), other.claims.row((number, user.id)))
    }
}

// ## Each query that takes a `User`. Add any new one.

pub fn chart_keeps_secrets(
  user: User,
  first: State,
  second: State,
  now: Now,
  zone: ServerZone,
) -> ProofOnly<Bool> fails nothing {
  proved require differ_only_in_secrets(user, first, second)
  claim result

  proof lines_agree(user, now, zone, first, second)
  agree(first, second, db => chart.lines(user, now, zone, db))
}

pub fn report_keeps_secrets(
  user: User,
  first: State,
  second: State,
  now: Now,
  zone: ServerZone,
  number: Int?,
) -> ProofOnly<Bool> fails nothing {
  proved require differ_only_in_secrets(user, first, second)
  claim result

  proof lines_agree(user, now, zone, first, second)
  agree(first, second, db => results.report(user, now, zone, db, number))
}

pub fn returns_keep_secrets(
  user: User,
  first: State,
  second: State,
  now: Now,
  zone: ServerZone,
) -> ProofOnly<Bool> fails nothing {
  proved require differ_only_in_secrets(user, first, second)
  claim result

  proof lines_agree(user, now, zone, first, second)
  agree(first, second, db => results.reunited(user, now, zone, db))
}

pub fn own_claims_keep_secrets(user: User, first: State, second: State) -> ProofOnly<Bool>
    fails nothing {
  proved require differ_only_in_secrets(user, first, second)
  claim result

  proof own_claims_agree(user, first, second)
  agree(first, second, db => claims.mine(user, db))
}

pub fn own_parcels_keep_secrets(user: User, first: State, second: State) -> ProofOnly<Bool>
    fails nothing {
  proved require differ_only_in_secrets(user, first, second)
  claim result

  proof parcels_agree(user, first, second)
  agree(first, second, db => handovers.mine(user, db))
}

// These need no lemma, so they share one proof.
pub type Query =
  | me
  | line(number: Int)
  | editions
  | dateline
  | cases
  | open_count
  | handovers
  | as_listed(number: Int)
  | can_load_sample
  | needing_notice
  | unsent_notices
  | is_unmailed

pub fn other_queries_keep_secrets(
  user: User,
  first: State,
  second: State,
  now: Now,
  zone: ServerZone,
  query: Query,
) -> ProofOnly<Bool> fails nothing {
  proved require differ_only_in_secrets(user, first, second)
  claim result

  match query {
    :me => agree(first, second, db => account.me(user, db))
    :line(number) => agree(first, second, db => chart.line(user, now, zone, db, number))
    :editions => agree(first, second, db => results.editions(user, zone, db))
    :dateline => agree(first, second, db => seasons.dateline(user, now, zone, db))
    :cases => agree(first, second, db => decisions.cases(user, db))
    :open_count => agree(first, second, db => decisions.open_count(user, db))
    :handovers => agree(first, second, db => handovers.list(user, now, db))
    :as_listed(number) => agree(first, second, db => items.as_listed(user, db, number))
    :can_load_sample => agree(first, second, db => sample.can_load(user, db))
    :needing_notice => agree(first, second, db => fair_notice.needed(user, db))
    :unsent_notices => agree(first, second, db => draws.unsent_notices(user, db))
    :is_unmailed => agree(first, second, db => seasons.is_unmailed(user, db))
  }
}

// ## A member's answers to an item

pub type Answer = enter | withdraw_entry | make_claim(Detail) | withdraw_claim

// An answer is accepted or refused alike in both stores, and they still differ only in secrets
// afterward. So no run of answers can confirm a guess at a detail, or find a rival's claim.
pub fn answers_keep_secrets(
  user: User,
  edit first: State,
  edit second: State,
  edit tx: Tx,
  number: Int,
  answer: Answer,
) -> ProofOnly<Bool> fails nothing {
  proved require differ_only_in_secrets(user, first, second)
  claim result

  one = reply(() => give(user, edit first, edit tx, number, answer))
  other = reply(() => give(user, edit second, edit tx, number, answer))
  proof_only(identical(one, other) and differ_only_in_secrets(user, first, second))
}

fn give(user: User, edit db: State, edit tx: Tx, number: Int, answer: Answer) {
  match answer {
    :enter => entries.enter(user, edit db, edit tx, number)
    :withdraw_entry => entries.withdraw(user, edit db, edit tx, number)
    :make_claim(description) => claims.make(user, edit db, edit tx, number, description)
    :withdraw_claim => claims.withdraw(user, edit db, number)
  }
}

// ## The last call

// Its list is the same whatever the secrets are, so a missing item can't give a claim away.
pub fn last_call_keeps_secrets(
  user: User,
  first: State,
  second: State,
  day: time.Date,
) -> ProofOnly<Bool> fails nothing {
  proved require differ_only_in_secrets(user, first, second)
  claim result

  agree(first, second, db => last_call.items_for(db, day))
}

// ## Comparing replies

// A refusal can give a secret away too, so it's compared like any other reply.
type Reply<T, E> = sent(T) | refused(E)

fn reply<T, E>(ask: fn() -> T fails E) -> Reply<T, E> {
  :sent(ask() catch refusal { return :refused(refusal) })
}

fn agree<T, E>(first: State, second: State, ask: fn(State) -> T fails E) -> ProofOnly<Bool> {
  (one, other) = (reply(() => ask(first)), reply(() => ask(second)))
  proof_only(identical(one, other))
}

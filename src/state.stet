// What the server saves. rules.stet says how it may change, and access.stet who may see it.
import time
import server/members
import server/private_rows { Private }
import server/saved_state
import server/store
import ./roles { Role }
import ./rules

// A form shows the message that follows each `where`.
pub type UserName = Text
  where not it.is_blank() and it.char_count() <= 100, "Enter a name of up to 100 characters."

// Show a name to other members, and never an email address.
pub data Person { name: UserName, has_left: Bool = false }

pub type Title = Text
  where not it.is_blank() and it.char_count() <= 60, "Say what it is, in up to 60 characters."

pub type Place = Text
  where not it.is_blank() and it.char_count() <= 60, "Say where, in up to 60 characters."

// Something about an item that only its owner would know.
pub type Detail = Text
  where not it.is_blank() and it.char_count() <= 500, "Describe it, in up to 500 characters."

pub type Kind = clothing | flask | eyewear | footwear | gadget | bag | tool | other

// What every member may know about something in the cupboard.
pub data Item { title: Title, kind: Kind, place: Place, found_on: time.Date }

// The owner of each hidden detail. No account has this id.
pub const the_stewards = "stewards"

pub type State {
  pub people: store.Table<Text, Person> = store.Table(),           // by account id
  pub items: store.Table<Int, Item> = store.Table(),               // by number, from 1
  pub details: store.Table<Int, Private<Detail>> = store.Table(),  // by item

  // When each entry was made, by item and member.
  pub entries: store.Table<(Int, Text), Moment> = store.Table(),
}

pub State is store.Tables

pub const database = saved_state.Database<State>.new()

// Users sign in with an email address that they've shown is theirs. Their session is in a cookie.
pub const store_options: saved_state.Options = saved_state.Options {
  members: members.Options {
    token_transport: :cookie,
    names: :confirmed_emails,
    // A steward can hand over to another, who can then make her an ordinary member.
    top_role: Role.steward.rank(),
  },
}

pub State is saved_state.Stored {
  keeps_members = true
  keeps_jobs = true
  staff_role = Role.steward.rank()  // The lowest rank for an export that takes `Staff`.

  // This runs after every change, and nothing is saved if a rule is broken. Each `proved require`
  // also has the prover show that no mutation, job or sign-up can break that rule.
  fn rules(before: State, after: State, edit tx: saved_state.Tx) {
    // A new table won't compile until it's listed here. Give it a rule.
    State { people: _, items: _, details: _, entries: _ } = after

    by_steward = tx.keeps_rule(
      "only a steward runs the cupboard",
      rules.stewards_work_is_hers(before, after, tx),
    )
    proved require by_steward

    own_entries = tx.keeps_rule(
      "only a member makes or withdraws their entry",
      rules.entries_are_own(before, after, tx),
    )
    proved require own_entries
  }
}

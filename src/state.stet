// What the server saves. rules.stet says how it may change, and access.stet who may see it.
import time
import server/members
import server/private_rows { Private }
import server/saved_state
import server/store
import ../share/waiting
import ./roles { Role }
import ./rules
import ./terms

// ## People

// A form shows the message that follows each `where`.
pub type UserName = Text
  where not it.is_blank() and it.char_count() <= 100, "Enter a name of up to 100 characters."

// Show a name to other members, and never an email address.
pub data Person { name: UserName, has_left: Bool = false }

// The sample's members have ids that begin with this, and have no accounts.
pub const invented_prefix = "sample-"

pub fn is_invented(id: Str) -> Bool { id.starts_with(invented_prefix) }

// ## Items

pub type Title = Text
  where not it.is_blank() and it.char_count() <= 60, "Say what it is, in up to 60 characters."

pub type Place = Text
  where not it.is_blank() and it.char_count() <= 60, "Say where, in up to 60 characters."

// Earlier releases saved titles, places and days that fail these, so the types can't require them.
pub fn is_one_line(text: Str) -> Bool {
  // Unicode has two line breaks that aren't control characters.
  not (text.has_controls() or text.contains("\u{2028}") or text.contains("\u{2029}"))
}

pub const first_found_year = 2000

// Something about an item that only its owner would know.
pub type Detail = Text
  where not it.is_blank() and it.char_count() <= 500, "Describe it, in up to 500 characters."

// The owner of each hidden detail. No account has this id.
pub const the_stewards = "stewards"

pub type Kind = clothing | flask | eyewear | footwear | gadget | bag | tool | other

// What every member may know about something in the cupboard.
pub data Item { title: Title, kind: Kind, place: Place, found_on: time.Date }

// ## Notice

// What the club was told of each item, by number. The mail may go later, when they have changed.
pub data Notice { day: time.Date, items: List<(Int, Item)> }

// ## Last calls

pub data CalledItem { number: Int, title: Title, entrant_count: Int }

// What was going into a draw as its day was announced. The mail may go later, when that has
// changed. It's only mailed if the site's mail was set up at the time.
pub data LastCall { day: time.Date, items: List<CalledItem>, is_mailed: Bool }

// ## Claims

pub type ClaimStatus = open | upheld | rejected | withdrawn

// `times_reopened` tells one rejection from the next. Earlier releases didn't count.
pub data Claim {
  description: Private<Detail>,
  made_at: Moment,
  status: ClaimStatus,
  times_reopened: Int = 0,
}

pub type Claims = store.Table<(Int, Text), Claim, store.InMemory, ClaimIndexes>

pub data ClaimIndexes { open_on: store.Index<Int>, claimant: store.Index<Text> }

pub ClaimIndexes is store.Indexes<(Int, Text), Claim> {
  fn add_keys(edit self, key: (Int, Text), row: Claim) {
    if row.status is :open { @open_on.add(key.0) }
    @claimant.add(key.1)
  }
}

// ## Results

pub data Entrant { id: Text, had_won: Bool }

// A win keeps the entrants as they stood when the item's turn came, so anyone can check it later.
pub data Win { season: Int, winner: Text, entrants: List<Entrant> }

// Whom an item was returned to is left out, since that's in their claim, and is private.
pub type Fate = won(Win) | returned | removed

// How an item left the cupboard.
pub data Outcome { at: Moment, fate: Fate }

pub data OutcomeIndexes { won_by: store.Index<(Int, Text)> }  // by season and winner

pub OutcomeIndexes is store.Indexes<Int, Outcome> {
  fn add_keys(edit self, _number: Int, outcome: Outcome) {
    if outcome.fate is :won(win) { @won_by.add((win.season, win.winner)) }
  }
}

pub type SeasonName = Text
  where not it.is_blank() and it.char_count() <= 30, "Name the season, in up to 30 characters."

pub data Season { number: Int, name: SeasonName }

// `drawn` has the items in the order of their turns. Those `held_over` had entrants, but were on
// hold. Its `day` is the club's, which the waits are judged by, and earlier releases saved none.
pub data Draw {
  season: SeasonName,
  at: Moment,
  day: time.Date? = none,
  run_by: Text,
  drawn: List<Int>,
  held_over: List<Int>,
}

// ## The store

pub type State {
  pub people: store.Table<Text, Person> = store.Table(),           // by account id
  pub items: store.Table<Int, Item> = store.Table(),               // by number, from 1
  pub details: store.Table<Int, Private<Detail>> = store.Table(),  // by item

  // When each entry was made, by item and member.
  pub entries: store.Table<(Int, Text), Moment> = store.Table(),

  // By item and claimant. Queries get these from access.stet.
  pub claims: Claims = store.Table(),

  // By item.
  pub outcomes: store.Table<Int, Outcome, store.InMemory, OutcomeIndexes> = store.Table(),

  pub collected: store.Table<Int, Moment> = store.Table(),  // when each item was handed over
  pub draws: store.Table<Int, Draw> = store.Table(),        // by number, from 1
  pub season: Season = Season { number: 1, name: "Opening season" },
  pub draw_day: time.Date? = none,  // as announced for the next draw

  // The ids of the accounts that have a steward's role, since a query can't read the accounts.
  pub stewards: store.Table<Text, ()> = store.Table(),

  // Everyone who has been taken off that list, even if they're on it again.
  pub former_stewards: store.Table<Text, ()> = store.Table(),

  pub notices: store.Table<Int, Notice> = store.Table(),  // by number, from 1

  // The day of each item's notice, by item. It has no row while it needs one.
  pub notice_days: store.Table<Int, time.Date> = store.Table(),

  // Each notice whose mail is still to go, by member and notice, since a query can't read a queue.
  pub unsent_notices: store.Table<(Text, Int), ()> = store.Table(),

  // One for each time that a day was announced or moved, by number, from 1.
  pub last_calls: store.Table<Int, LastCall> = store.Table(),
}

// The notices are saved under that name, so it has to stay.
pub State is store.Tables { notices as "fair_notices" }

// Returns the numbers of the items that haven't been won, returned or removed.
pub fn State.in_cupboard(self) -> List<Int> {
  claim every number: Int { result.has(number) == terms.is_in_cupboard(self, number) }
  claim result.strictly_sorted((a, b) => a < b)

  @items.all().keys().filter(number => not @outcomes.has(number))
}

pub fn State.is_on_hold(self, number: Int) -> Bool {
  // The rules and the draw both call this, so only this claim would notice a mistake in it.
  claim result == terms.has_open_claim(self, number)

  @claims.count_by(it => it.open_on, number) > 0
}

pub fn State.wait_is_over(self, number: Int, today: time.Date) -> Bool {
  // The chart, the draw and the rules all call this.
  claim result == terms.wait_is_over(self, number, today)

  @notice_days.get(number) is some(day)
    and today.day_number() - day.day_number() >= waiting.days_to_answer
}

// Leaves out anyone who is disabled, since they won't be mailed.
pub fn State.notices_to_send(self) -> List<(Text, Int)> {
  // The desk and the draw both call this.
  claim every id: Text, number: Int {
    result.has((id, number)) == terms.is_still_to_send(self, id, number)
  }

  @unsent_notices.all().keys().filter(key => @people.get(key.0)?.has_left != true)
}

// Only a win in this season counts.
pub fn State.has_won(self, id: Text) -> Bool {
  claim result == terms.has_won(self, id)

  @outcomes.count_by(it => it.won_by, (@season.number, id)) > 0
}

pub fn State.winners_this_season(self) -> List<Text> {
  claim every id: Text {
    result.has(id) == (@people.row(id) is not none and terms.has_won(self, id))
  }

  @people.all().keys().filter(id => @has_won(id))
}

pub fn State.has_been_steward(self, id: Text) -> Bool {
  @stewards.has(id) or @former_stewards.has(id)
}

pub fn State.next_draw(self) -> Int { @draws.size() + 1 }

pub fn State.next_notice(self) -> Int { @notices.size() + 1 }

pub fn State.next_last_call(self) -> Int { @last_calls.size() + 1 }

pub fn State.is_unused(self) -> Bool { @items.size() == 0 and @outcomes.size() == 0 }

pub const database = saved_state.Database<State>.new()

// Users sign in with an email address that they've shown is theirs. Their session is in a cookie.
pub const store_options: saved_state.Options = saved_state.Options {
  members: members.Options {
    token_transport: :cookie,
    names: :confirmed_emails,
    // A steward can hand over to another, who can then make her an ordinary member.
    top_role: Role.steward.rank(),
  },
}

pub State is saved_state.Stored {
  keeps_members = true
  keeps_jobs = true
  staff_role = Role.steward.rank()  // The lowest rank for an export that takes `Staff`.

  // This runs after every change, and nothing is saved if a rule is broken. A `keeps_rule` is also
  // proved of every mutation, job and sign-up, by the `proved require` after it, which only works
  // here and not in a helper. A `guard_rule` is only checked.
  //
  // The rules have the same names, headings and order in rules.stet and rules.tests, so
  // `stet test src/rules.tests --only NAME` runs one's tests.
  fn rules(before: State, after: State, edit tx: saved_state.Tx) {
    // A new table won't compile until it's listed here. Give it a rule.
    State {
      people: _,
      items: _,
      details: _,
      entries: _,
      claims: _,
      outcomes: _,
      collected: _,
      draws: _,
      season: _,
      draw_day: _,
      stewards: _,
      former_stewards: _,
      notices: _,
      notice_days: _,
      unsent_notices: _,
      last_calls: _,
    } = after

    // ## Who may change what

    stewards_work_is_hers = tx.keeps_rule(
      "only a steward runs the cupboard",
      rules.stewards_work_is_hers(before, after, tx),
    )
    proved require stewards_work_is_hers

    entries_are_own = tx.keeps_rule(
      "only a member makes or withdraws their entry",
      rules.entries_are_own(before, after, tx),
    )
    proved require entries_are_own

    only_members_take_part = tx.keeps_rule(
      "neither a steward nor a newcomer enters or claims",
      rules.only_members_take_part(before, after, tx),
    )
    proved require only_members_take_part

    former_stewards_are_remembered = tx.keeps_rule(
      "just those who step down are remembered as former stewards, and for good",
      rules.former_stewards_are_remembered(before, after),
    )
    proved require former_stewards_are_remembered

    // Only checked.
    tx.guard_rule(
      "the list of stewards follows the accounts' roles",
      rules.stewards_follow_accounts(before, after, tx),
    )

    // ## Claims

    claims_move_in_order = tx.keeps_rule(
      "its claimant makes or withdraws a claim, and a different steward decides it",
      rules.claims_move_in_order(before, after, tx),
    )
    proved require claims_move_in_order

    claims_keep_their_words = tx.keeps_rule(
      "once a claim is made, its words never change",
      rules.claims_keep_their_words(before, after),
    )
    proved require claims_keep_their_words

    claimants_leave_details_alone = tx.keeps_rule(
      "a claimant never changes that item's hidden detail",
      rules.claimants_leave_details_alone(before, after, tx),
    )
    proved require claimants_leave_details_alone

    reopenings_are_counted = tx.keeps_rule(
      "a claim counts each time that it's reopened, and nothing else",
      rules.reopenings_are_counted(before, after),
    )
    proved require reopenings_are_counted

    claims_leave_entries_intact = tx.keeps_rule(
      "whatever happens to a claim, the entries stay as they were",
      rules.claims_leave_entries_intact(before, after),
    )
    proved require claims_leave_entries_intact

    // ## Items and results

    held_items_stay = tx.keeps_rule(
      "an item with an open claim stays in the cupboard",
      rules.held_items_stay(before, after),
    )
    proved require held_items_stay

    items_are_never_deleted =
      tx.keeps_rule("an item is never deleted", rules.items_are_never_deleted(before, after))
    proved require items_are_never_deleted

    listings_make_sense = tx.keeps_rule(
      "a new title or place is one line, and a new found day is in 2000 or later",
      rules.listings_make_sense(before, after),
    )
    proved require listings_make_sense

    results_are_final = tx.keeps_rule("a result is final", rules.results_are_final(before, after))
    proved require results_are_final

    // Only checked.
    tx.guard_rule(
      "an item is returned to just one claimant",
      rules.returns_follow_claims(before, after),
    )

    // ## Notice

    notices_never_change =
      tx.keeps_rule("a notice never changes", rules.notices_never_change(before, after))
    proved require notices_never_change

    notices_stay_unsent = tx.keeps_rule(
      "a notice stays unsent until the server has dealt with its mail",
      rules.notices_stay_unsent(before, after, tx),
    )
    proved require notices_stay_unsent

    notice_days_come_from_notices = tx.keeps_rule(
      "an item's day of notice is that of a new notice which lists it",
      rules.notice_days_come_from_notices(before, after),
    )
    proved require notice_days_come_from_notices

    renaming_ends_notice = tx.keeps_rule(
      "a new title or kind ends an item's notice, and nothing else does",
      rules.renaming_ends_notice(before, after),
    )
    proved require renaming_ends_notice

    // Only checked. The claims on giving notice prove its exact day, but not other code's.
    tx.guard_rule(
      "a notice is dated when it's given",
      rules.notices_are_never_backdated(before, after, tx),
    )

    // ## Announcing a draw

    last_calls_follow_announcements = tx.keeps_rule(
      "a last call is made just when its day is announced, and never changes",
      rules.last_calls_follow_announcements(before, after),
    )
    proved require last_calls_follow_announcements

    last_calls_list_nothing_waiting = tx.keeps_rule(
      "a last call lists no item that would still be waiting on its day",
      rules.last_calls_list_nothing_waiting(before, after),
    )
    proved require last_calls_list_nothing_waiting

    announcing_leaves_notices_and_entries = tx.keeps_rule(
      "announcing a day changes no notice and no entry",
      rules.announcing_leaves_notices_and_entries(before, after),
    )
    proved require announcing_leaves_notices_and_entries

    // ## The draw

    draws_miss_nothing = tx.keeps_rule(
      "a draw gives every free item that has an entrant, and has waited, to one of its entrants",
      rules.draws_miss_nothing(before, after),
    )
    proved require draws_miss_nothing

    wins_come_from_draws = tx.keeps_rule(
      "an item is only won in a draw whose record lists it",
      rules.wins_come_from_draws(before, after),
    )
    proved require wins_come_from_draws

    wins_wait_for_owners = tx.keeps_rule(
      "no item is drawn before the 14th day after its notice",
      rules.wins_wait_for_owners(before, after),
    )
    proved require wins_wait_for_owners

    seasons_move_forward =
      tx.keeps_rule("a past season never comes back", rules.seasons_move_forward(before, after))
    proved require seasons_move_forward

    // Only checked. The draw's own claims prove that it's fair and truly recorded, and these cover
    // other code.
    tx.guard_rule(
      "a draw's record says what happened",
      rules.draws_are_truly_recorded(before, after, tx),
    )

    tx.guard_rule(
      "a win's record is true, and no past winner beats someone who has nothing",
      rules.winners_are_fair(before, after),
    )

    tx.guard_rule(
      "nobody wins while they're a steward",
      rules.stewards_never_win(before, after, tx),
    )
  }

  // These are proved and checked as the rules are. A new release also tests the rows that it finds.
  fn invariants(before: State, after: State, edit checks: saved_state.Checks) {
    // ## What's true of every row

    secrets_have_their_owners = checks.keeps_rule(
      "a claim is filed under its claimant, and a hidden detail under the stewards",
      rules.secrets_have_their_owners(before, after),
    )
    proved require secrets_have_their_owners

    upheld_claims_are_returned = checks.keeps_rule(
      "an upheld claim's item is returned",
      rules.upheld_claims_are_returned(before, after),
    )
    proved require upheld_claims_are_returned
  }
}

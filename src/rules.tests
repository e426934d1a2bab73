// These tests break each rule on purpose. The mutations never do, so nothing else would notice if a
// rule were weakened or removed. Each title begins with its rule's name in rules.stet.
import time
import server/members
import server/private_rows { Private }
import ./state {
  CalledItem, Claim, ClaimStatus, Detail, Draw, Fate, Item, LastCall, Notice, Outcome, Person, Win,
}

const long_ago = Moment.epoch() + 24h * 365 * 40

fn day_before(days: Int) -> time.Date { time.date(long_ago - 24h * days) }

fn flask() -> Item {
  Item { title: "Flask", kind: :flask, place: "Dock", found_on: time.date(long_ago) }
}

// Ann has entered for items 1 to 5, and has won item 3. Bo has claimed item 2, Sue has claimed
// item 4, and Cy has entered for item 5. Item 6 has no notice, and the others' wait is just over.
fn cupboard() -> State {
  var db = State {}
  for number in 1..=5 {
    db.items.insert(number, flask())
    db.details.insert(number, Private<Detail>.new(state.the_stewards, "A sticker"))
    db.entries.insert((number, "ann"), long_ago)
    db.notice_days.insert(number, day_before(14))
  }

  db.items.insert(6, flask())
  set_claim(edit db, 2, "bo", :open)
  db.entries.insert((5, "cy"), long_ago)
  for id in ["ann", "cy"] { db.people.insert(id, Person { name: "Someone" }) }
  db.draws.insert(1, Draw {
    season: "Spring",
    at: long_ago,
    run_by: "sue",
    drawn: [3],
    held_over: [],
  })

  set_fate(edit db, 3, won_by("ann"))
  set_claim(edit db, 4, "sue", :open)
  db
}

fn won_by(winner: Text) -> Fate { :won(Win { season: 1, winner, entrants: [] }) }

fn set_fate(edit db: State, number: Int, fate: Fate) {
  db.outcomes.put(number, Outcome { at: long_ago, fate })
}

fn set_claim(edit db: State, number: Int, claimant: Text, status: ClaimStatus) {
  description = Private<Detail>.new(claimant, "A dent")
  was = db.claims.get((number, claimant))
  is_reopened = was?.status is some(:rejected | :withdrawn) and status is :open
  times_reopened = (was?.times_reopened else 0) + if is_reopened { 1 } else { 0 }
  db.claims.put((number, claimant), Claim {
    description,
    made_at: long_ago,
    status,
    times_reopened,
  })
}

fn decide(edit db: State, number: Int, claimant: Text, status: ClaimStatus) {
  set_claim(edit db, number, claimant, status)
  if status is :upheld { set_fate(edit db, number, :returned) }
}

// Gives notice of item 6, and dates it this many days ago.
fn give_notice(edit db: State, item: Item = flask(), days_ago: Int = 0) {
  notice = Notice { day: day_before(days_ago), items: [(6, item)] }
  db.notice_days.put(6, notice.day)
  db.notices.put(1, notice)
}

// Announces a draw for this many days ago, with a last call that lists these items.
fn announce_draw(edit db: State, numbers: [Int] = [1, 2], days_ago: Int = 0) {
  items = numbers.map(number => CalledItem { number, title: "Flask", entrant_count: 1 })
  db.draw_day = day_before(days_ago)
  db.last_calls.put(db.next_last_call(), LastCall {
    day: day_before(days_ago),
    items,
    is_mailed: true,
  })
}

// Records the second draw. Each turn has an item, its winner and its entrants, in which a star
// marks someone who had won.
fn hold_draw(edit db: State, turns: [(Int, Text, Text)]) {
  for (number, winner, names) in turns {
    entrants = names.words()
      .list()
      .map(name => Entrant { id: name.replace("*", ""), had_won: name.has('*') })
    set_fate(edit db, number, :won(Win { season: 1, winner, entrants }))
  }

  db.draws.put(2, Draw {
    season: db.season.name,
    at: long_ago,
    day: day_before(0),
    run_by: "sue",
    drawn: turns.map(turn => turn.0),
    held_over: [2, 4],
  })
}

fn hold_fair_draw(edit db: State) {
  hold_draw(edit db, [(5, "cy", "ann* cy"), (1, "ann", "ann*")])
}

// Returns whether the rules let someone make this edit to the cupboard. Sue is the steward, and
// Mal hasn't been let in.
fn allows(user_id: Str, make_edit: fn(edit State)) -> Bool {
  allows_in(cupboard(), user_id, make_edit)
}

fn allows_in(before: State, user_id: Str, make_edit: fn(edit State)) -> Bool {
  rule_broken(before, user_id, make_edit) is none
}

// A bad edit may break several rules, and this names the first.
fn rule_broken(before: State, user_id: Str, make_edit: fn(edit State)) -> Text? {
  role: Role = match user_id {
    "sue" => :steward
    "mal" => :waiting
    else => :member
  }

  rule_broken_by(saved_state.fake_tx(user_id, long_ago, role.rank()), before, make_edit)
}

fn rule_broken_by(take tx: Tx, before: State, make_edit: fn(edit State)) -> Text? {
  var after = copy before
  make_edit(edit after)
  saved_state.run_rules(before, after, edit tx)
  "{try tx.broken_rule}"
}

// Returns a change in which Sue has given a new account this role, and that account's id.
fn giving(role: Role) -> (Tx, Text) {
  var tx = saved_state.fake_tx("sue", long_ago, Role.steward.rank())
  id = members.add_account(edit tx, "di@example.com", members.no_password(), state.database).id
  members.set_role(edit tx, id, role.rank(), members.allowed_by_app(), state.database)
  (tx, id)
}

// Whether the steward's edit is stopped by the rule that has these words in its name.
fn is_stopped_by(words: Str, make_edit: fn(edit State)) -> Bool {
  rule_broken(cupboard(), "sue", make_edit) is some(name) and name.contains(words)
}

// ## Who may change what

test "stewards_work_is_hers: only a steward can set someone else's name" {
  expect allows(each("ann", "sue"), db => db.people.put("ann", Person { name: "Ann" }))
  expect not allows("bo", db => db.people.put("ann", Person { name: "Ann" }))
}

test "stewards_work_is_hers: only a steward lists or changes an item" {
  expect allows("sue", db => db.items.put(9, flask()))
  expect not allows("ann", db => db.items.put(9, flask()))
  expect not allows("ann", db => db.items.remove(1))
  expect not allows("ann", db => db.details.put(1, Private<Detail>.new("stewards", "A dent")))
}

test "stewards_work_is_hers: only a steward begins a season or announces a draw" {
  expect allows("sue", db => { db.season.number = 2 })
  expect not allows("ann", db => { db.season.number = 2 })
  expect not allows("ann", db => { db.draw_day = time.date(long_ago) })
  expect allows("sue", db => announce_draw(edit db))
  expect not allows(each("ann", "mal"), db => announce_draw(edit db))
}

test "stewards_work_is_hers: only a steward gives notice" {
  expect allows("sue", db => give_notice(edit db))
  expect not allows(each("ann", "mal"), db => give_notice(edit db))
}

test "entries_are_own: only a member makes or withdraws their entry" {
  expect allows("ann", db => db.entries.remove((1, "ann")))
  expect allows("bo", db => db.entries.put((1, "bo"), long_ago))
  expect not allows("sue", db => db.entries.put((1, "sample-tom"), long_ago))
  expect not allows(each("bo", "sue"), db => db.entries.remove((1, "ann")))
  expect not allows(each("ann", "sue"), db => db.entries.put((1, "bo"), long_ago))
}

test "only_members_take_part: neither a steward nor a newcomer enters or claims, though a steward may withdraw" {
  id: Text = each("sue", "mal")
  expect not allows(id, db => db.entries.put((1, id), long_ago))
  expect not allows(id, db => set_claim(edit db, 1, id, :open))

  var promoted = cupboard()
  promoted.entries.put((1, "sue"), long_ago)
  set_claim(edit promoted, 1, "sue", :withdrawn)
  expect allows_in(promoted, "sue", db => db.entries.remove((1, "sue")))
  expect allows_in(promoted, "sue", db => set_claim(edit db, 4, "sue", :withdrawn))
  expect not allows_in(promoted, "sue", db => set_claim(edit db, 1, "sue", :open))
}

test "former_stewards_are_remembered: just those who step down are remembered as former stewards, and for good" {
  var before = cupboard()
  before.stewards.put("ann", ())
  before.former_stewards.put("cy", ())
  (steps_down, is_remembered) = (each(true, false), each(true, false))
  expect (steps_down == is_remembered) == allows_in(before, "sue", db => {
    if steps_down { db.stewards.remove("ann") }
    if is_remembered { db.former_stewards.put("ann", ()) }
  })

  expect not allows_in(before, "sue", db => db.former_stewards.put("bo", ()))
  expect not allows_in(before, each("cy", "sue"), db => db.former_stewards.remove("cy"))
}

test "stewards_follow_accounts: someone is listed as a steward exactly when their account is one" {
  (role, is_listed) = (each(Role.member, :steward), each(true, false))
  (tx, di) = giving(role)
  broken = rule_broken_by(tx, cupboard(), db => if is_listed { db.stewards.put(di, ()) })
  expect (broken is none) == (is_listed == (role is :steward))
  expect not allows(each("ann", "sue"), db => db.stewards.put("ann", ()))
}

// ## Claims

test "claims_move_in_order: only its claimant makes or withdraws a claim, and nobody deletes one" {
  expect allows("bo", db => set_claim(edit db, 1, "bo", :open))
  expect allows("bo", db => set_claim(edit db, 2, "bo", :withdrawn))
  expect not allows(each("ann", "sue"), db => set_claim(edit db, 1, "bo", :open))
  expect not allows(each("ann", "sue"), db => set_claim(edit db, 2, "bo", :withdrawn))
  expect not allows(each("bo", "sue"), db => db.claims.remove((2, "bo")))
}

test "claims_move_in_order: only a steward decides a claim, and never her own" {
  verdict: ClaimStatus = each(:upheld, :rejected)
  expect allows("sue", db => decide(edit db, 2, "bo", verdict))
  expect not allows(each("ann", "bo"), db => decide(edit db, 2, "bo", verdict))
  expect not allows("sue", db => decide(edit db, 4, "sue", verdict))
  expect rule_broken(cupboard(), "ann", db => set_claim(edit db, 2, "bo", verdict)) is some(name)
    and name.contains("steward decides it")
}

test "claims_move_in_order: only a steward reopens a claim, and never her own" {
  var before = cupboard()
  for id in ["bo", "sue"] { set_claim(edit before, 1, id, each(:rejected, :withdrawn)) }
  expect allows_in(before, "sue", db => set_claim(edit db, 1, "bo", :open))
  expect not allows_in(before, each("ann", "bo"), db => set_claim(edit db, 1, "bo", :open))
  expect not allows_in(before, "sue", db => set_claim(edit db, 1, "sue", :open))
}

const claim_steps: [(Str, ClaimStatus, ClaimStatus)] = [
  ("sue", :open, :upheld),
  ("sue", :open, :rejected),
  ("sue", :rejected, :open),
  ("bo", :open, :withdrawn),
  ("sue", :withdrawn, :open),
]

test "claims_keep_their_words: a claim's words and time never change" {
  (user_id, was, becomes) = each(claim_steps)
  var before = cupboard()
  set_claim(edit before, 2, "bo", was)
  expect allows_in(before, user_id, db => decide(edit db, 2, "bo", becomes))

  is_reworded = each(true, false)
  expect not allows_in(before, user_id, db => {
    decide(edit db, 2, "bo", becomes)
    _ = db.claims.update((2, "bo"), made => {
      if is_reworded {
        made.description = Private<Detail>.new("bo", "Blue tape")
      } else {
        made.made_at += 1h
      }
    })
  })
}

test "claimants_leave_details_alone: a claimant never changes that item's hidden detail, whatever became of her claim" {
  var before = cupboard()
  set_claim(edit before, 4, "sue", each(ClaimStatus.all))
  number = each(1, 2, 4)
  detail = Private<Detail>.new(state.the_stewards, "A dent")
  expect allows_in(before, "sue", db => db.details.put(number, detail)) == (number != 4)
  expect allows_in(before, "sue", db => {
    db.items.put(number, Item { ..flask(), title: "Mug" })
    db.notice_days.remove(number)
  })
}

test "reopenings_are_counted: a claim counts each time that it's reopened, and nothing else" {
  var before = cupboard()
  is_reopened = each(true, false)
  if is_reopened { set_claim(edit before, 2, "bo", :rejected) }
  count = each(-1, 0, 1, 2)
  expect (count == if is_reopened { 1 } else { 0 }) == allows_in(before, "sue", db => {
    set_claim(edit db, 2, "bo", if is_reopened { :open } else { :rejected })
    _ = db.claims.update((2, "bo"), made => { made.times_reopened = count })
  })
}

test "claims_leave_entries_intact: whatever happens to a claim, the entries stay as they were" {
  expect not allows("ann", db => {
    set_claim(edit db, 1, "ann", :open)
    db.entries.remove((1, "ann"))
  })

  expect not allows("bo", db => {
    set_claim(edit db, 2, "bo", :withdrawn)
    db.entries.put((2, "bo"), long_ago)
  })
}

// ## Items and results

test "held_items_stay: only a steward takes an item out of the cupboard, and not while it has an open claim" {
  expect allows("sue", db => set_fate(edit db, 1, :removed))
  expect not allows("ann", db => set_fate(edit db, 1, :removed))
  expect not allows("sue", db => set_fate(edit db, 2, :removed))
}

test "held_items_stay: an item with an open claim isn't drawn, even by a change that also rejects the claim" {
  expect allows("sue", db => hold_fair_draw(edit db))
  status: ClaimStatus = each(:open, :rejected)
  expect is_stopped_by("an open claim", db => {
    set_claim(edit db, 2, "bo", status)
    hold_draw(edit db, [(5, "cy", "ann* cy"), (1, "ann", "ann*"), (2, "ann", "ann*")])
  })
}

test "items_are_never_deleted: an item is never deleted" {
  expect is_stopped_by("never deleted", db => db.items.remove(each(1, 2)))
  expect is_stopped_by("never deleted", db => db.details.remove(2))
}

test "listings_make_sense: a new title, place or found day has to make sense, and one that's left alone needn't" {
  odd = each(
    Item { ..flask(), title: "Steel\nflask" },
    Item { ..flask(), place: "Do\u{0}ck" },
    Item { ..flask(), found_on: time.date(Moment.epoch()) },
  )
  expect is_stopped_by("one line", db => db.items.put(each(6, 9), odd))

  var before = cupboard()
  before.items.put(6, odd)
  expect allows_in(before, "sue", db => db.items.put(6, Item { ..odd, kind: :other }))
}

test "results_are_final: a result is final" {
  expect is_stopped_by("is final", db => db.outcomes.remove(3))
  expect is_stopped_by("is final", db => db.draws.remove(1))
  expect is_stopped_by(
    "is final",
    db => db.details.put(3, Private<Detail>.new("stewards", "A dent")),
  )
  expect is_stopped_by("is final", db => set_fate(edit db, 3, :returned))
  expect is_stopped_by("is final", db => db.items.put(3, Item { ..flask(), title: "Mug" }))
  expect is_stopped_by("is final", db => db.notice_days.remove(3))
  expect not allows("ann", db => db.entries.remove((3, "ann")))
  expect not allows("ann", db => set_claim(edit db, 3, "ann", :open))
}

test "returns_follow_claims: an item is only returned on a claim that's upheld" {
  expect not allows("sue", db => set_fate(edit db, each(1, 2), :returned))
  expect allows("sue", db => {
    set_claim(edit db, 2, "bo", :upheld)
    set_fate(edit db, 2, :returned)
  })
}

test "returns_follow_claims: a return leaves no rival's claim open or upheld" {
  var contested = cupboard()
  set_claim(edit contested, 2, "cy", :open)
  rivals_claim: ClaimStatus = each(:open, :upheld, :rejected)
  expect (rivals_claim is :rejected) == allows_in(contested, "sue", db => {
    set_claim(edit db, 2, "cy", rivals_claim)
    decide(edit db, 2, "bo", :upheld)
  })
}

// ## Notice

test "notices_never_change: a notice isn't changed afterward" {
  var before = cupboard()
  give_notice(edit before)
  expect not allows_in(before, "sue", db => db.notices.remove(1))
  expect not allows_in(before, "sue", db => db.notices.put(1, Notice {
    day: day_before(0),
    items: [],
  }))
}

test "notices_stay_unsent: nobody who is signed in takes a notice off the list of unsent ones" {
  var before = cupboard()
  before.unsent_notices.put(("bo", 1), ())
  user_id = each("sue", "bo", "")
  expect (user_id == "") == allows_in(before, user_id, db => db.unsent_notices.remove(("bo", 1)))
}

test "notice_days_come_from_notices: an item's day of notice is that of a new notice which lists it" {
  rule = "an item's day of notice"
  expect is_stopped_by(rule, db => db.notice_days.put(each(1, 6, 9), day_before(0)))
  expect is_stopped_by(rule, db => give_notice(edit db, item: Item { ..flask(), title: "Mug" }))
  expect is_stopped_by(rule, db => {
    give_notice(edit db)
    db.notice_days.put(6, day_before(14))
  })
}

test "notice_days_come_from_notices: only the sample's notices are backdated, to the day that each item was found" {
  (is_unused, days_ago) = (each(true, false), each(20, 21))
  before = if is_unused { State {} } else { cupboard() }
  expect (is_unused and days_ago == 20) == allows_in(before, "sue", db => {
    db.items.put(9, Item { ..flask(), found_on: day_before(20) })
    db.notice_days.put(9, day_before(days_ago))
  })
}

test "renaming_ends_notice: a new title or kind ends an item's notice, and nothing else does" {
  (edited, is_renamed) = each(
    (Item { ..flask(), title: "Mug" }, true),
    (Item { ..flask(), kind: :bag }, true),
    (Item { ..flask(), place: "Bar" }, false),
    (Item { ..flask(), found_on: day_before(1) }, false),
    (flask(), false),
  )
  is_ended = each(true, false)
  expect (is_ended == is_renamed) == allows("sue", db => {
    db.items.put(1, edited)
    if is_ended { db.notice_days.remove(1) }
  })
}

test "notices_are_never_backdated: a notice isn't backdated" {
  expect is_stopped_by("a notice is dated", db => give_notice(edit db, days_ago: each(2, 14, -2)))
}

// ## Announcing a draw

test "last_calls_follow_announcements: a last call is made just when its day is announced, and never changes" {
  rule = "just when its day"
  expect is_stopped_by(rule, db => { db.draw_day = day_before(0) })
  expect is_stopped_by(rule, db => {
    announce_draw(edit db)
    db.draw_day = each(none, some(day_before(-1)))
  })

  var before = cupboard()
  announce_draw(edit before)
  expect allows_in(before, "sue", db => announce_draw(edit db, days_ago: -1))
  expect allows_in(before, "sue", db => { db.draw_day = none })
  expect not allows_in(before, "sue", db => announce_draw(edit db))
  expect not allows_in(before, "sue", db => db.last_calls.remove(1))
  expect not allows_in(before, "sue", db => {
    db.last_calls.remove(1)
    announce_draw(edit db, days_ago: -1)
  })
}

test "last_calls_list_nothing_waiting: a last call lists no item that would still be waiting on its day" {
  expect is_stopped_by("still be waiting", db => announce_draw(edit db, numbers: [1, 6]))
  expect is_stopped_by("still be waiting", db => announce_draw(edit db, days_ago: 1))
}

test "announcing_leaves_notices_and_entries: announcing a day changes no notice and no entry" {
  expect is_stopped_by("announcing a day", db => {
    announce_draw(edit db)
    give_notice(edit db)
  })

  var promoted = cupboard()
  promoted.entries.put((1, "sue"), long_ago)
  expect not allows_in(promoted, "sue", db => {
    announce_draw(edit db)
    db.entries.remove((1, "sue"))
  })
}

// ## The draw

test "draws_miss_nothing: a draw gives every free item that has an entrant to one of its entrants" {
  rule = "every free item"
  expect is_stopped_by(rule, db => hold_draw(edit db, [(5, "cy", "ann* cy")]))
  expect is_stopped_by(rule, db => hold_draw(edit db, []))
  expect is_stopped_by(rule, db => hold_draw(edit db, [(5, "bo", "ann* cy"), (1, "ann", "ann*")]))
  expect is_stopped_by(rule, db => {
    hold_fair_draw(edit db)
    set_fate(edit db, 1, :removed)
  })
}

test "wins_come_from_draws: an item is only won in a draw whose record lists it" {
  expect is_stopped_by("only won in a draw", db => set_fate(edit db, 1, won_by("ann")))
  expect is_stopped_by("only won in a draw", db => {
    hold_fair_draw(edit db)
    set_fate(edit db, 9, won_by("ann"))
  })
}

test "wins_wait_for_owners: no item is drawn or held over before the 14th day after its notice" {
  var before = cupboard()
  for number in [1, 2] {
    if each(true, false) {
      before.notice_days.put(number, day_before(13))
    } else {
      before.notice_days.remove(number)
    }
  }

  expect rule_broken(before, "sue", db => hold_fair_draw(edit db)) is some(name)
    and name.contains("14th day")
  held_over: List<Int> = each([4], [2, 4])
  expect (held_over == [4]) == allows_in(before, "sue", db => {
    hold_draw(edit db, [(5, "cy", "ann* cy")])
    _ = db.draws.update(2, draw => { draw.held_over = held_over })
  })
}

test "wins_wait_for_owners: an item isn't renamed as it's drawn" {
  expect is_stopped_by("14th day", db => {
    hold_fair_draw(edit db)
    db.items.put(1, Item { ..flask(), title: "Mug" })
    db.notice_days.remove(1)
  })
}

test "seasons_move_forward: a past season never comes back" {
  var later = cupboard()
  later.season.number = 2
  expect not allows_in(later, "sue", db => { db.season.number = 1 })
}

type DrawLie = number | season | time | later_day | runner | drawn_twice | held_item_left_out

test "draws_are_truly_recorded: a draw's record says what happened" {
  lie = each(DrawLie.all)
  expect is_stopped_by("a draw's record", db => {
    hold_fair_draw(edit db)
    var draw = db.draws.get(2) else panic("it was just held")
    match lie {
      :number => db.draws.put(7, draw)
      :season => draw.season = "Another"
      :time => draw.at = long_ago + 1h
      :later_day => draw.day = day_before(-2)
      :runner => draw.run_by = "ann"
      :drawn_twice => draw.drawn = [5, 1, 1]
      :held_item_left_out => draw.held_over = [2]
    }

    db.draws.put(2, draw)
  })
}

test "winners_are_fair: a win's record has its real entrants, and says truly who had won" {
  entrants: Text = each("cy", "ann cy", "ann* cy*", "ann* bo cy", "ann* cy cy")
  expect is_stopped_by("a win's record", db => hold_draw(edit db, [
    (5, "cy", entrants),
    (1, "ann", "ann*"),
  ]))
}

test "winners_are_fair: a win's record has the draw's season and time" {
  (season, at) = each((2, long_ago), (1, long_ago + 1h))
  win = Win { season, winner: "ann", entrants: [Entrant { id: "ann", had_won: true }] }
  expect is_stopped_by("a win's record", db => {
    hold_fair_draw(edit db)
    db.outcomes.put(1, Outcome { at, fate: :won(win) })
  })
}

test "winners_are_fair: no past winner beats someone who has nothing" {
  expect is_stopped_by("no past winner", db => hold_draw(edit db, [
    (5, "ann", "ann* cy"), (1, "ann", "ann*"),
  ]))
}

test "winners_are_fair: a win counts from its own turn in the draw, and no sooner" {
  var busy = cupboard()
  busy.people.insert("di", Person { name: "Someone" })
  for id in ["cy", "di"] { busy.entries.insert((1, id), long_ago) }
  expect allows_in(busy, "sue", db => hold_draw(edit db, [
    (5, "cy", "ann* cy"), (1, "di", "ann* cy* di"),
  ]))

  // Cy takes both, and Di gets nothing.
  entrants: Text = each("ann* cy* di", "ann* cy di")
  expect not allows_in(busy, "sue", db => hold_draw(edit db, [
    (5, "cy", "ann* cy"),
    (1, "cy", entrants),
  ]))

  // Ann beats Cy, who only wins afterward.
  expect not allows_in(busy, "sue", db => hold_draw(edit db, [
    (5, "ann", "ann* cy"), (1, "cy", "ann* cy di"),
  ]))
}

test "stewards_never_win: nobody wins while their account is a steward's, even if they're counted as an entrant" {
  role: Role = each(:member, :steward)
  (tx, di) = giving(role)
  var after = cupboard()
  set_fate(edit after, 1, won_by(di))
  expect stewards_never_win(cupboard(), after, tx) == (role is :member)
}

// ## What's true of every row

test "secrets_have_their_owners: a claim is filed under its claimant, and a hidden detail under the stewards" {
  owner: Text = each("ann", "bo", "sue", "stewards")
  secret = Private<Detail>.new(owner, "A dent")
  expect allows("sue", db => db.details.put(1, secret)) == (owner == "stewards")
  made = Claim { description: secret, made_at: long_ago, status: :open }
  expect allows("bo", db => db.claims.put((1, "bo"), made)) == (owner == "bo")
}

test "upheld_claims_are_returned: an upheld claim's item is returned" {
  expect is_stopped_by("an upheld claim", db => set_claim(edit db, 2, "bo", :upheld))
}

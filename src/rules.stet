// The rules that every change has to follow. Each compares the data before a change with the data
// after it, and starts from the rows that changed. `State.rules` and `State.invariants` enforce
// them in this order, and say which are proved.
import time
import server/saved_state { Tx }
import ./entries
import ./roles { Role }
import ./state { Entrant, Item, Outcome, State, Win }
import ./terms { is_entrant, is_ready, went_to_an_entrant }

fn is_by_steward(tx: Tx) -> Bool { tx.role >= Role.steward.rank() }

fn has_stewards_account(tx: Tx, id: Str) -> Bool {
  tx.members.get(id) is some(account) and account.role >= Role.steward.rank()
}

// People act only for themselves, except that the steward fills in the sample's invented members.
fn acts_for(before: State, tx: Tx, id: Str) -> Bool {
  id == tx.user_id or is_sample(before, tx, id)
}

fn is_sample(before: State, tx: Tx, id: Str) -> Bool {
  state.is_invented(id) and is_by_steward(tx) and before.is_unused()
}

// ## Who may change what

pub fn stewards_work_is_hers(before: State, after: State, tx: Tx) -> Bool {
  is_steward = is_by_steward(tx)
  after.people.all_changes(before.people, (id, _, _) => is_steward or id == tx.user_id)
    and after.items.all_changes(before.items, (_, _, _) => is_steward)
    and after.details.all_changes(before.details, (_, _, _) => is_steward)
    and after.outcomes.all_changes(before.outcomes, (_, _, _) => is_steward)
    and after.collected.all_changes(before.collected, (_, _, _) => is_steward)
    and after.draws.all_changes(before.draws, (_, _, _) => is_steward)
    and after.notices.all_changes(before.notices, (_, _, _) => is_steward)
    and after.notice_days.all_changes(before.notice_days, (_, _, _) => is_steward)
    and after.last_calls.all_changes(before.last_calls, (_, _, _) => is_steward)
    and (is_steward or (after.season == before.season and after.draw_day == before.draw_day))
}

pub fn entries_are_own(before: State, after: State, tx: Tx) -> Bool {
  after.entries.all_changes(before.entries, (key, _, _) => acts_for(before, tx, key.1))
}

// A member who has become a steward may still withdraw the answers that they'd given.
pub fn only_members_take_part(before: State, after: State, tx: Tx) -> Bool {
  is_member = tx.role >= Role.member.rank() and not is_by_steward(tx)
  after.entries.all_changes(before.entries, (key, _, entry) => {
    entry is none or is_member or is_sample(before, tx, key.1)
  })
    and after.claims.all_changes(before.claims, (key, old_claim, _) => {
      old_claim is not none or is_member or is_sample(before, tx, key.1)
    })
}

pub fn former_stewards_are_remembered(before: State, after: State) -> Bool {
  after.stewards.all_changes(before.stewards, (id, _, listed) => {
    listed is not none or after.former_stewards.has(id)
  })
    and after.former_stewards.all_changes(before.former_stewards, (id, _, remembered) => {
      remembered is not none and before.stewards.has(id) and not after.stewards.has(id)
    })
}

pub fn stewards_follow_accounts(before: State, after: State, tx: Tx) -> Bool {
  after.stewards.all_changes(before.stewards, (id, _, _) => is_listed_truly(after, tx, id))
    and tx.members.new_roles().all(given => is_listed_truly(after, tx, given.id))
}

fn is_listed_truly(db: State, tx: Tx, id: Text) -> Bool {
  db.stewards.has(id) == has_stewards_account(tx, id)
}

// ## Claims

pub fn claims_move_in_order(before: State, after: State, tx: Tx) -> Bool {
  after.claims.all_changes(before.claims, (key, old_claim, new_claim) => {
    is_claimant = acts_for(before, tx, key.1)
    match (old_claim?.status, new_claim?.status) {
      (none, some(:open)) | (some(:open), some(:withdrawn)) => is_claimant
      (some(:open), some(:upheld | :rejected)) | (some(:rejected | :withdrawn), some(:open)) =>
        is_by_steward(tx) and not is_claimant
      else => false
    }
  })
}

// The steward has to judge what the claimant first wrote, or they could guess their way to an item.
pub fn claims_keep_their_words(before: State, after: State) -> Bool {
  after.claims.all_changes(before.claims, (_, old_claim, new_claim) => {
    (some(was), some(now)) = (old_claim, new_claim) else return true
    now.description == was.description and now.made_at == was.made_at
  })
}

// Nor may a claimant who has become a steward change what those words are compared with.
pub fn claimants_leave_details_alone(before: State, after: State, tx: Tx) -> Bool {
  after.details.all_changes(before.details, (number, old_detail, _) => {
    old_detail is none or not after.claims.has((number, tx.user_id))
  })
}

// The mail of a rejection has this count, so a reopening ends that mail for good.
pub fn reopenings_are_counted(before: State, after: State) -> Bool {
  after.claims.all_changes(before.claims, (_, old_claim, new_claim) => {
    (some(was), some(now)) = (old_claim, new_claim) else return true
    is_reopened = was.status is not :open and now.status is :open
    now.times_reopened == was.times_reopened + if is_reopened { 1 } else { 0 }
  })
}

pub fn claims_leave_entries_intact(before: State, after: State) -> Bool {
  // The sample brings its entries and its claims together.
  entries_are_intact =
    after.entries.all_changes(before.entries, (_, entry, _) => entry is none and before.is_unused())
  after.claims.all_changes(before.claims, (_, _, _) => entries_are_intact)
}

// ## Items and results

// Only a return may settle an item's claims in the same change that takes it out.
pub fn held_items_stay(before: State, after: State) -> Bool {
  after.outcomes.all_changes(before.outcomes, (number, _, outcome) => {
    not after.is_on_hold(number) and (outcome?.fate == :returned or not before.is_on_hold(number))
  })
}

// Otherwise an item could leave the cupboard with no outcome, and so get past the rule above.
pub fn items_are_never_deleted(before: State, after: State) -> Bool {
  after.items.all_changes(before.items, (_, _, item) => item is not none)
    and after.details.all_changes(before.details, (_, _, detail) => detail is not none)
}

// A field that's left alone may be from before this rule.
pub fn listings_make_sense(before: State, after: State) -> Bool {
  after.items.all_new_values(before.items, it => it.title, title => state.is_one_line(title))
    and after.items.all_new_values(before.items, it => it.place, place => state.is_one_line(place))
    and after.items.all_new_values(
      before.items,
      it => it.found_on,
      day => day.year >= state.first_found_year,
    )
}

pub fn results_are_final(before: State, after: State) -> Bool {
  after.outcomes.all_old_rows(before.outcomes, _ => false)
    and after.draws.all_old_rows(before.draws, _ => false)
    and after.items.all_changes(before.items, (number, _, _) => not before.outcomes.has(number))
    and after.details.all_changes(before.details, (number, _, _) => not before.outcomes.has(number))
    and after.notice_days.all_changes(
      before.notice_days,
      (number, _, _) => not before.outcomes.has(number),
    )
    and after.entries.all_changes(before.entries, (key, _, _) => not before.outcomes.has(key.0))
    and after.claims.all_changes(before.claims, (key, _, _) => not before.outcomes.has(key.0))
}

pub fn returns_follow_claims(before: State, after: State) -> Bool {
  after.outcomes.all_changes(before.outcomes, (number, _, outcome) => {
    owners = after.claims.all().under(number).values().count(made => made.status is :upheld)
    outcome?.fate != :returned or owners == 1
  })
}

// ## Notice

pub fn notices_never_change(before: State, after: State) -> Bool {
  after.notices.all_old_rows(before.notices, _ => false)
}

// No signed-in caller can quiet the desk's warning, not even a steward. A job has no caller.
pub fn notices_stay_unsent(before: State, after: State, tx: Tx) -> Bool {
  after.unsent_notices.all_old_rows(before.unsent_notices, _ => tx.user_id == "")
}

pub fn notice_days_come_from_notices(before: State, after: State) -> Bool {
  new_notice = after.notices.get(before.next_notice())
  after.notice_days.all_changes(before.notice_days, (number, old_day, new_day) => {
    day = new_day else return true
    item = after.items.get(number) else return false
    is_sample_item = before.is_unused() and day == item.found_on
    is_sample_item
      or (old_day is none
        and not before.notices.has(before.next_notice())
        and new_notice is some(notice)
        and notice.day == day
        and notice.items.has((number, item)))
  })
}

// An owner won't spot her jacket if it was called a flask.
pub fn renaming_ends_notice(before: State, after: State) -> Bool {
  after.items.all_changes(before.items, (number, was, now) => {
    not (is_renamed(was, now) and after.notice_days.has(number))
  })
    and after.notice_days.all_changes(before.notice_days, (number, _, day) => {
      day is not none or is_renamed(before.items.get(number), after.items.get(number))
    })
}

fn is_renamed(before: Item?, after: Item?) -> Bool {
  (some(was), some(now)) = (before, after) else return false
  now.title != was.title or now.kind != was.kind
}

pub fn notices_are_never_backdated(before: State, after: State, tx: Tx) -> Bool {
  after.notices.all_changes(before.notices, (_, _, saved) => {
    saved is some(notice) and may_be_today(notice.day, tx)
  })
}

// A rule isn't given the club's time zone, so it allows for any. The claims on giving notice and on
// the draw have the exact day.
fn may_be_today(day: time.Date, tx: Tx) -> Bool {
  (day.day_number() - time.date(tx.now).day_number()).abs() <= 1
}

// ## Announcing a draw

// Each new day gets its own last call, so a mail can tell whether its announcement still stands.
pub fn last_calls_follow_announcements(before: State, after: State) -> Bool {
  next = before.next_last_call()
  is_new_day = after.draw_day is not none and after.draw_day != before.draw_day
  (not is_new_day or (after.last_calls.has(next) and not before.last_calls.has(next)))
    and after.last_calls.all_changes(before.last_calls, (number, _, call) => {
      is_new_day and number == next and call?.day == after.draw_day
    })
}

pub fn last_calls_list_nothing_waiting(before: State, after: State) -> Bool {
  after.last_calls.all_changes(before.last_calls, (_, _, saved) => {
    saved is some(call) and call.items.all(item => after.wait_is_over(item.number, call.day))
  })
}

pub fn announcing_leaves_notices_and_entries(before: State, after: State) -> Bool {
  is_same_day = after.draw_day == before.draw_day
  after.notice_days.all_changes(before.notice_days, (_, _, _) => is_same_day)
    and after.notices.all_changes(before.notices, (_, _, _) => is_same_day)
    and after.entries.all_changes(before.entries, (_, _, _) => is_same_day)
}

// ## The draw

pub fn draws_miss_nothing(before: State, after: State) -> Bool {
  after.draws.all_changes(
    before.draws,
    (_, _, draw) => draw?.day is some(today) and gives_out_all(before, after, today),
  )
}

fn gives_out_all(before: State, after: State, today: time.Date) -> Bool {
  claim result == every number: Int {
    if is_ready(before, number, today) { went_to_an_entrant(before, after, number) }
  }

  cupboard = before.in_cupboard()
  for at, number in cupboard {
    invariant every done in cupboard[..at] {
      if is_ready(before, done, today) { went_to_an_entrant(before, after, done) }
    }

    if not before.wait_is_over(number, today) { continue }
    entrants = entries.entrants(before, number)
    if before.is_on_hold(number) or entrants.is_empty() { continue }
    prove entrants.has(entrants[0]) and is_entrant(before, number, entrants[0])
    some(:won(win)) = after.outcomes.get(number)?.fate else return false
    if not entrants.has(win.winner) { return false }
  }

  true
}

// This brings every win under the rules about draws.
pub fn wins_come_from_draws(before: State, after: State) -> Bool {
  after.outcomes.all_changes(before.outcomes, (number, _, outcome) => {
    if outcome?.fate is not some(:won(_)) { return true }
    draw = after.draws.get(before.next_draw()) else return false
    draw.drawn.has(number) and not before.draws.has(before.next_draw())
  })
}

// This asks `after`, so a change can't rename an item as it draws it.
pub fn wins_wait_for_owners(before: State, after: State) -> Bool {
  draw_day = after.draws.get(before.next_draw())?.day
  after.outcomes.all_changes(before.outcomes, (number, _, outcome) => {
    if outcome?.fate is not some(:won(_)) { return true }
    draw_day is some(today) and after.wait_is_over(number, today)
  })
}

// Wins are counted by the season's number, so using one again would bring back old wins.
pub fn seasons_move_forward(before: State, after: State) -> Bool {
  after.season.number >= before.season.number
}

pub fn draws_are_truly_recorded(before: State, after: State, tx: Tx) -> Bool {
  after.draws.all_changes(before.draws, (number, _, saved) => {
    draw = saved else return false
    today = draw.day else return false
    wanted = before.in_cupboard()
      .filter(item => entries.has_entrants(before, item) and before.wait_is_over(item, today))
    number == before.next_draw()
      and draw.season == before.season.name
      and draw.at == tx.now
      and may_be_today(today, tx)
      and draw.run_by == tx.user_id
      and draw.drawn.sorted() == wanted.filter(item => not before.is_on_hold(item))
      and draw.held_over == wanted.filter(item => before.is_on_hold(item))
  })
}

// This goes through a draw's turns in order, so that a win counts against someone at the next one.
pub fn winners_are_fair(before: State, after: State) -> Bool {
  after.draws.all_changes(before.draws, (_, _, saved) => {
    draw = saved else return false
    var winners = Set<Text>()
    for number in draw.drawn {
      some(Outcome { at, fate: :won(win) }) = after.outcomes.get(number) else return false
      entrants = entries.entrants(before, number)
        .map(id => Entrant { id, had_won: before.has_won(id) or winners.has(id) })
      is_true = at == draw.at and win.season == before.season.number and win.entrants == entrants
      if not (is_true and is_fair(win)) { return false }
      winners.add(win.winner)
    }

    true
  })
}

fn is_fair(win: Win) -> Bool {
  winner = win.entrants.first_where(entrant => entrant.id == win.winner) else return false
  not winner.had_won or win.entrants.all(entrant => entrant.had_won)
}

// This asks the winner's account, and so doesn't depend on how the entrants were found.
pub fn stewards_never_win(before: State, after: State, tx: Tx) -> Bool {
  after.outcomes.all_changes(before.outcomes, (_, _, outcome) => {
    some(:won(win)) = outcome?.fate else return true
    not has_stewards_account(tx, win.winner)
  })
}

// ## What's true of every row

// `access.unseal` goes by a row's owner, so this decides who can read each secret.
pub fn secrets_have_their_owners(before: State, after: State) -> Bool {
  after.details.all_new_values(before.details, it => it.owner, owner => owner == state.the_stewards)
    and after.claims.all_changes(before.claims, (key, old_claim, new_claim) => {
      owner = new_claim?.description.owner else return true
      was_tested_before = old_claim?.description.owner == owner
      was_tested_before or owner == key.1
    })
}

pub fn upheld_claims_are_returned(before: State, after: State) -> Bool {
  after.claims.all_changes(before.claims, (key, _, made) => {
    made?.status != :upheld or after.outcomes.get(key.0)?.fate == :returned
  })
}

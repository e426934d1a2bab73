// The real server beside a plain model of the club, which is written from NOTES.md and shares no
// code with it. This covers what joins the proved parts: the routes, the accounts and the chart.
import calls { Edit, Seen }
import server/scenarios { TestClient, checkpoint, kill, move_clock, start, wait }
import ./account { signed_in }
import ./chart
import ./claims
import ./decisions
import ./draws
import ./entries
import ./fair_notice
import ./helpers { announce_draw, give_role, list_item, next_draw }
import ./items
import ./mail_helpers { mail_to }
import ./main { play }
import ./people { invited }
import ./results
import ./seasons
import ./state { ClaimStatus }
import ./handovers

type Member = ann | bo | cy
type Thing = flask | cap | mug

type Verb =
  | enter
  | withdraw_entry
  | make_claim
  | withdraw_claim
  | reject
  | reopen
  | uphold
  | remove
  | edit_detail
  | rename

table Pause        | days: Int {
  one_day          | 1
  nearly_two_weeks | 13
  two_weeks        | 14
}

type Step =
  | act(Verb, Member, Thing)
  | leave_or_return(Member)
  | promote_or_demote(Member)
  | give_notice
  | announce(in_days: Pause?)  // None is today.
  | clear_day
  | pass(Pause)
  | draw
  | new_season
  | crash

type Steps = List<Step> where it.size <= 20

fn Thing.number(self) -> Int { Int(self) + 1 }

// ## The model

data Shelf {
  entries: List<Member> = [],
  claims: Map<Member, ClaimStatus> = Map(),
  fate: chart.Status? = none,
  winner: Member? = none,
  detail: Text = "A dent",
  title: Text = "Thing",
  days_since_notice: Int? = none,
}

fn Shelf.has_waited(self) -> Bool { @days_since_notice is some(days) and days >= 14 }

fn Shelf.is_held(self) -> Bool { @claims.any((_, status) => status is :open) }

fn Shelf.allows(self, verb: Verb, member: Member, is_steward: Bool) -> Bool {
  status = @claims.get(member)
  @fate is none and match verb {
    :enter => not is_steward and status != :open
    :withdraw_entry => true
    :make_claim => not is_steward and status is none
    :withdraw_claim | :reject | :uphold => status == :open
    :reopen => status == :rejected or status == :withdrawn
    :remove => not @is_held()
    :edit_detail => is_steward and status is none
    :rename => true
  }
}

fn Shelf.apply(edit self, verb: Verb, member: Member) {
  match verb {
    :enter => if not @entries.has(member) { @entries.push(member) }
    :withdraw_entry => @entries.retain(other => other != member)
    :make_claim | :reopen => @claims[member] = :open
    :withdraw_claim => @claims[member] = :withdrawn
    :reject => @claims[member] = :rejected
    :remove => @fate = :removed
    :edit_detail => @detail += "!"
    :rename => {
      @title = if @title == "Thing" { "Object" } else { "Thing" }
      @days_since_notice = none
    }
    :uphold => {
      for rival in Member.all {
        if @claims.get(rival) == :open { @claims[rival] = :rejected }
      }

      @claims[member] = :upheld
      @fate = :returned
    }
  }
}

data Club {
  shelves: List<Shelf> = [Shelf {}, Shelf {}, Shelf {}],
  away: List<Member> = [],
  stewards: List<Member> = [],
  ever_stewards: List<Member> = [],
  winners: List<Member> = [],  // this season's
  days_to_draw: Int? = none,
}

// A won item keeps the entrants that it had.
fn Club.entrants(self, thing: Thing) -> List<Member> {
  shelf = @shelves[Int(thing)]
  shelf.entries.filter(
    member => shelf.fate == :won or not (@away.has(member) or @stewards.has(member))
  )
}

fn Club.wanted(self, is_held: Bool, has_waited: Bool = true) -> List<Thing> {
  Thing.all.filter(thing => {
    shelf = @shelves[Int(thing)]
    shelf.fate is none
      and shelf.is_held() == is_held
      and shelf.has_waited() == has_waited
      and not @entrants(thing).is_empty()
  })
}

// A claim makes no difference to it.
fn Club.last_call(self, days_ahead: Int) -> List<Text> {
  Thing.all.filter_map(thing => {
    (shelf, count) = (@shelves[Int(thing)], @entrants(thing).size)
    days = try shelf.days_since_notice
    if shelf.fate is not none or count == 0 or days + days_ahead < 14 { return none }
    Text("No. {thing.number()}: {shelf.title} ({count} entrant{if count > 1 { "s" } else { "" }})")
  })
}

// ## The comparison

data Cast { steward: TestClient, members: List<(TestClient, Text)> }

// Returns the reply's status.
fn Cast.act(self, verb: Verb, member: Member, thing: Thing) -> Int {
  ((client, id), number) = (@members[Int(member)], thing.number())
  blank = decisions.Case { number, title: "", kind: :other, hidden_detail: "", statements: [] }
  cases = @steward.send(Server.decisions.cases())
  case = Seen.of(cases.first_where(it => it.number == number) else blank)
  listed = @steward.send(Server.items.as_listed(number))
  edited = items.Listing { ..listed, detail: listed.detail + "!" }
  renamed = items.Listing {
    ..listed,
    title: if listed.title == "Thing" { "Object" } else { "Thing" },
  }

  reply = match verb {
    :enter => client.post_call(Server.entries.enter(number))
    :withdraw_entry => client.post_call(Server.entries.withdraw(number))
    :make_claim => client.post_call(Server.claims.make(number, "It says {member.name}"))
    :withdraw_claim => client.post_call(Server.claims.withdraw(number))
    :reject => @steward.post_call(Server.decisions.reject(case, id))
    :reopen => @steward.post_call(Server.decisions.reopen(case, id))
    :uphold => @steward.post_call(Server.decisions.uphold(case, id))
    :remove => @steward.post_call(Server.items.remove(number, Seen.of(listed)))
    :edit_detail => client.post_call(Server.items.update(number, Edit.of(listed, edited)))
    :rename => @steward.post_call(
      Server.items.update(number, Edit.of(listed, renamed), may_end_notice: true)
    )
  }

  reply.status()
}

// The model can't know the luck, so it takes each winner from the report, if they had a chance.
fn compare_draw(cast: Cast, edit club: Club) {
  ready = club.wanted(is_held: false).sorted_by(thing => -club.entrants(thing).size)
  reply = cast.steward.post_call(Server.draws.run(Seen.of(next_draw(cast.steward))))
  if club.days_to_draw is some(days) and days > 0 {
    expect reply.contains("announced for a later day")
    return
  }

  if ready.is_empty() {
    waiting = club.wanted(is_held: false, has_waited: false).map(thing => club.shelves[Int(thing)])
    today = cast.steward.send(Server.seasons.dateline()).today
    match waiting.filter_map(shelf => shelf.days_since_notice).max() {
      some(days) => {
        first_day = today.plus_days(14 - days) else panic("that's soon")
        expect reply.contains("ready on {first_day.day} ")
      }
      none =>
        expect reply.contains(if waiting.is_empty() { "nothing to draw" } else { "need notice" })
    }

    return
  }

  expect reply.status() == 200
  club.days_to_draw = none
  report = cast.steward.send(Server.results.report(none)) else panic("it was just drawn")
  expect report.won.map(line => line.number) == ready.map(thing => thing.number())
  expect report.held_over.map(line => line.number)
    == club.wanted(is_held: true).map(thing => thing.number())
  for turn, thing in ready {
    (entrants, dots) = (club.entrants(thing), report.won[turn].dots)
    expect dots.map(dot => dot.had_won) == entrants.map(member => club.winners.has(member))
    winner = entrants[dots.find_where(dot => dot.is_winner) else panic("nobody won")]
    expect not club.winners.has(winner) or entrants.all(member => club.winners.has(member))
    club.winners.push(winner)
    edit shelf = club.shelves[Int(thing)]
    shelf = Shelf { ..shelf, entries: entrants, fate: :won, winner }
  }
}

fn compare_notice(steward: TestClient, edit club: Club) {
  needed = Thing.all.filter(
    thing => club.shelves[Int(thing)] is Shelf { fate: none, days_since_notice: none, .. }
  )
  shown = steward.send(Server.fair_notice.needed())
  expect shown.map(line => line.number) == needed.map(thing => thing.number())
  expect steward.send(Server.fair_notice.people_to_mail()) == 1 + Member.all.size - club.away.size
  expect steward.post_call(Server.fair_notice.give(Seen.of(shown))).status()
    == if needed.is_empty() { 400 } else { 200 }
  for thing in needed { club.shelves[Int(thing)].days_since_notice = 0 }
}

fn compare_announcement(steward: TestClient, edit club: Club, days_ahead: Int?) {
  wait(1m)  // for any earlier mail to go
  (today, since) = (steward.send(Server.seasons.dateline()).today, checkpoint())
  day = days_ahead.map(days => today.plus_days(days) else panic("that's soon"))
  announce_draw(steward, if day is some(date) { "{date}" } else { "" })
  wait(1m)

  is_news = days_ahead is not none and days_ahead != club.days_to_draw
  names: List<Text> =
    ["steward"] + Member.all.filter(it => not club.away.has(it)).map(it => Text(it.name))
  expect since.outgoing_calls("MAIL").size == if is_news { names.size } else { 0 }
  if is_news and (day, days_ahead) is (some(date), some(days)) {
    for name in names {
      expect mail_to(name, since) is [mail]
        and mail.contains("announced for {date.day} ")
        and mail.lines().filter(line => line.starts_with("No. ")).join("\n")
          == club.last_call(days).join("\n")
    }
  }

  club.days_to_draw = days_ahead
}

fn compare_screens(client: TestClient, member: Member, club: Club) {
  seasons.Dateline { today, draw_day, .. } = client.send(Server.seasons.dateline())
  expect draw_day.map(day => day.day_number() - today.day_number()) == club.days_to_draw
  for thing in Thing.all {
    (shelf, line) = (club.shelves[Int(thing)], client.send(Server.chart.line(thing.number())))
    (own_claim, is_steward) = (shelf.claims.get(member), club.stewards.has(member))
    sees_hold = if is_steward { shelf.is_held() } else { own_claim == :open }
    expect line.own_claim == own_claim
    expect line.notice_day.map(day => today.day_number() - day.day_number())
      == shelf.days_since_notice
    expect line.is_waiting == (shelf.fate is none and not shelf.has_waited())
    expect line.status == (shelf.fate else if sees_hold { :on_hold } else { :free })
    expect line.may_enter == shelf.allows(:enter, member, is_steward)
    expect line.may_claim == shelf.allows(:make_claim, member, is_steward)
    expect line.dots.map(dot => (dot.name, dot.is_winner))
      == club.entrants(thing).map(entrant => (Text(entrant.name), shelf.winner == entrant))
  }

  to_collect = Thing.all.filter(thing => {
    shelf = club.shelves[Int(thing)]
    shelf.winner == member or shelf.claims.get(member) == :upheld
  })

  expect client.send(Server.handovers.mine()).map(parcel => parcel.number)
    == to_collect.map(thing => thing.number())
  expect client.send(Server.claims.mine()).all(own => own.description == "It says {member.name}")
}

fn compare_desk(steward: TestClient, club: Club) {
  for case in steward.send(Server.decisions.cases()) {
    shelf = club.shelves[case.number - 1]
    expect case.hidden_detail == shelf.detail and case.statements.size == shelf.claims.size
    for made in case.statements {
      member = Member.from_name(made.claimant) else panic("nobody else claims")
      expect made.status == shelf.claims.get(member)
      expect made.has_been_steward == club.ever_stewards.has(member)
    }
  }
}

fn compare(steps: [Step]) {
  var cast = Cast { steward: signed_in("steward"), members: Member.all.map(it => invited(it.name)) }
  var club = Club {}
  for _ in Thing.all { _ = list_item(cast.steward, "Thing") }
  for step in steps {
    match step {
      :act(verb, member, thing) => {
        edit shelf = club.shelves[Int(thing)]
        status = cast.act(verb, member, thing)
        if club.away.has(member)
            and verb is :enter | :withdraw_entry | :make_claim | :withdraw_claim | :edit_detail {
          expect status == 401
        } else {
          is_allowed = shelf.allows(verb, member, club.stewards.has(member))
          expect if is_allowed { status == 200 } else { status is 400 | 403 | 404 }
        }

        if status == 200 { shelf.apply(verb, member) }
      }
      :leave_or_return(member) => {
        is_leaving = not club.away.has(member)
        id = cast.members[Int(member)].1
        cast.steward.send(
          Server.people.set_disabled(id, is_leaving, may_restore_steward: club.stewards.has(member))
        )
        if is_leaving {
          club.away.push(member)
        } else {
          club.away.retain(other => other != member)
          cast.members[Int(member)].0 = signed_in(member.name)
        }
      }
      :promote_or_demote(member) => {
        is_promoted = not club.stewards.has(member)
        give_role(cast.steward, member.name, if is_promoted { :steward } else { :member })
        club.stewards.retain(other => other != member)
        if is_promoted {
          club.stewards.push(member)
          club.ever_stewards.push(member)
        }
      }
      :give_notice => compare_notice(cast.steward, edit club)
      :announce(ahead) => compare_announcement(cast.steward, edit club, ahead?.days else 0)
      :clear_day => compare_announcement(cast.steward, edit club, none)
      :pass(pause) => {
        move_clock(24h * pause.days)
        club.days_to_draw = club.days_to_draw.map(days => days - pause.days)
        for edit shelf in club.shelves {
          shelf.days_since_notice = shelf.days_since_notice.map(days => days + pause.days)
        }

        // A session only lasts for 30 days.
        cast.steward = signed_in("steward")
        for member in Member.all {
          if not club.away.has(member) { cast.members[Int(member)].0 = signed_in(member.name) }
        }
      }
      :draw => compare_draw(cast, edit club)
      :new_season => {
        season = cast.steward.send(Server.seasons.dateline()).season_number
        cast.steward.send(Server.seasons.begin(Seen.of(season), "Next"))
        club.winners.clear()
      }
      :crash => {
        kill()
        start([])
      }
    }

    compare_desk(cast.steward, club)
    for member in Member.all {
      if not club.away.has(member) { compare_screens(cast.members[Int(member)].0, member, club) }
    }
  }
}

// Random steps would seldom build up a contest, so each run begins with one.
const opening: List<Step> = [
  :act(:enter, :ann, :flask),
  :act(:enter, :bo, :cap),
  :act(:enter, :ann, :cap),
  :act(:make_claim, :ann, :cap),
  :act(:make_claim, :bo, :mug),
  :act(:make_claim, :cy, :mug),
  :give_notice,
  :pass(:two_weeks),
]

test "the server agrees with a plain model of the club" (steps: Steps) with scenarios {
  set_time_limit(5m)
  play(() => compare(opening + steps + [Step.announce(none), :draw]))
}

test "they agree through a season in which every kind of step is accepted" with scenarios {
  steps: List<Step> = [
    :draw,
    :act(:reject, :ann, :cap),
    :act(:reopen, :ann, :cap),
    :act(:withdraw_claim, :ann, :cap),
    :act(:reopen, :ann, :cap),
    :act(:withdraw_claim, :ann, :cap),
    :promote_or_demote(:bo),
    :act(:edit_detail, :bo, :cap),
    :act(:edit_detail, :bo, :mug),
    :promote_or_demote(:bo),
    :act(:enter, :cy, :cap),
    :act(:withdraw_entry, :bo, :cap),
    each(
      Step.crash,
      :new_season,
      :leave_or_return(:cy),
      :promote_or_demote(:cy),
      :act(:remove, :ann, :cap),
    ),
    :draw,
    :leave_or_return(:cy),
    :act(:uphold, :bo, :mug),
  ]

  play(() => compare(opening + steps))
}

test "they agree while items lose their notice and wait again" with scenarios {
  steps: List<Step> = [
    :give_notice,
    :act(:rename, :ann, :flask),
    :act(:rename, :ann, :cap),
    :act(:rename, :ann, :cap),
    :draw,
    :give_notice,
    :pass(:nearly_two_weeks),
    :draw,
    each(Step.crash, :new_season, :act(:rename, :ann, :cap), :act(:reject, :ann, :cap)),
    :give_notice,
    :pass(:one_day),
    :draw,
  ]

  play(() => compare(opening + steps))
}

test "they agree on each last call, as the day and the cupboard change" with scenarios {
  steps: List<Step> = [
    :act(:rename, :ann, :flask),
    :announce(:two_weeks),
    :give_notice,
    :announce(:two_weeks),
    :announce(:nearly_two_weeks),
    :draw,
    each(Step.crash, :leave_or_return(:ann), :promote_or_demote(:bo), :act(:uphold, :ann, :cap)),
    :announce(:two_weeks),
    :pass(:one_day),
    :announce(:nearly_two_weeks),
    :clear_day,
    :announce(:nearly_two_weeks),
    :pass(:two_weeks),
    :draw,
    :announce(none),
  ]

  play(() => compare(opening + steps))
}

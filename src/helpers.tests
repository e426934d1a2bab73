// What the scenes share, apart from mail_helpers.tests. A scene starts on Monday 2027-03-01.
import calls { Edit, ExportCall, Seen }
import tasks
import test_tabs { BrowserTab, css }
import time
import server/scenarios { Reply, TestClient, move_clock, wait }
import ./account { joined, signed_in }
import ./chart
import ./decisions { Case }
import ./fair_notice
import ./items { Listing }
import ./main { play }
import ./people { id_of }
import ./roles { Role }
import ./seasons { Announcement }
import ./state { Title, UserName }
import ./entries
import ./draws

pub fn day(text: Str) -> time.Date { time.Date.parse(text) else panic("not a date") }

pub fn listing(title: Title, found_on: Str = "2027-02-19") -> Listing {
  Listing { title, kind: :other, place: "Dock", found_on: day(found_on), detail: "A dent" }
}

// Lists an item, and returns its number.
pub fn list_item(steward: TestClient, title: Title, found_on: Str = "2027-02-19") -> Int {
  steward.send(Server.items.add(listing(title, found_on: found_on)))
}

pub fn entrant_names(member: TestClient, number: Int) -> List<Text> {
  member.send(Server.chart.line(number)).dots.map(dot => dot.name)
}

pub fn status_of(member: TestClient, number: Int) -> chart.Status {
  member.send(Server.chart.line(number)).status
}

pub fn case_on(steward: TestClient, number: Int) -> Seen<Case> {
  cases = steward.send(Server.decisions.cases())
  Seen.of(cases.first_where(case => case.number == number) else panic("it has no claims"))
}

pub fn uphold_claim(steward: TestClient, number: Int, claimant: Str) {
  steward.send(Server.decisions.uphold(case_on(steward, number), id_of(steward, claimant)))
}

pub fn reject_claim(steward: TestClient, number: Int, claimant: Str) {
  steward.send(Server.decisions.reject(case_on(steward, number), id_of(steward, claimant)))
}

pub fn reopen_claim(steward: TestClient, number: Int, claimant: Str) {
  steward.send(Server.decisions.reopen(case_on(steward, number), id_of(steward, claimant)))
}

pub fn give_role(steward: TestClient, name: Str, role: Role) {
  steward.send(Server.people.set_role(id_of(steward, name), role))
}

pub fn disable(steward: TestClient, name: Str) {
  steward.send(Server.people.set_disabled(id_of(steward, name), true))
}

pub fn enable(steward: TestClient, name: Str) {
  steward.send(Server.people.set_disabled(id_of(steward, name), false))
}

pub fn take_name(member: TestClient, name: UserName) {
  _ = member.send(Server.account.rename(Edit.of(member.send(Server.account.me()).name, name)))
}

// Lists an item, and has these members enter for it.
pub fn wanted_item(steward: TestClient, title: Title, entrants: [TestClient]) -> Int {
  number = list_item(steward, title)
  for member in entrants { member.send(Server.entries.enter(number)) }
  number
}

// The numbers of `new_club`'s items.
pub const cap = 1
pub const flask = 2
pub const bag = 3

// Returns Sue, Ann and Bo. Sue has listed those three items, and Ann has entered for the cap.
pub fn new_club() -> (TestClient, TestClient, TestClient) {
  (sue, ann, bo) = (signed_in("steward"), joined("ann"), joined("bo"))
  _ = (wanted_item(sue, "Cap", [copy ann]), list_item(sue, "Flask"), list_item(sue, "Bag"))
  (sue, ann, bo)
}

pub fn give_notice(steward: TestClient) {
  steward.send(Server.fair_notice.give(Seen.of(steward.send(Server.fair_notice.needed()))))
}

// Gives notice, lets its mail go, and skips to the day that those items can be drawn. A session
// lasts through two of these, but not three.
pub fn give_full_notice(steward: TestClient) {
  give_notice(steward)
  wait(1s)
  move_clock(24h * 14)
}

pub fn notice_day(member: TestClient, number: Int) -> time.Date? {
  member.send(Server.chart.line(number)).notice_day
}

// An empty `date` clears the announcement.
pub fn announce_draw(steward: TestClient, date: Str) {
  was = Announcement { day: steward.send(Server.seasons.dateline()).draw_day }
  now = Announcement { day: if date == "" { none } else { day(date) } }
  _ = steward.send(Server.seasons.announce(Edit.of(was, now)))
}

pub fn next_draw(member: TestClient) -> Int { member.send(Server.seasons.dateline()).next_draw }

pub fn run_draw(steward: TestClient, number: Int) {
  steward.send(Server.draws.run(Seen.of(number)))
}

pub fn winner_of(member: TestClient, number: Int) -> Text? {
  member.send(Server.chart.line(number)).dots.first_where(dot => dot.is_winner)?.name
}

pub fn texts(tab: BrowserTab, selector: Str) -> List<Text> { tab.texts(css(selector)) }

// ## Races

// Plays a scene with its tasks in many orders, and with each `delay` for it to pass to `race`.
pub fn play_race(scene: fn(Duration)) {
  delay = each(0ms, 1ms, 50ms)
  play(() => simulate(only: [], () => scene(delay)))
}

// Sends two calls at once, except that the first waits for `delay`. Returns their replies in order.
pub fn race<A: Owned + Copy, B: Owned + Copy>(
  delay: Duration,
  first: (TestClient, ExportCall<A>),
  second: (TestClient, ExportCall<B>),
) -> List<Reply> {
  tasks.map_index(2, i => {
    wait(if i == 0 { delay } else { 0ms })
    if i == 0 { first.0.post_call(first.1) } else { second.0.post_call(second.1) }
  })
}

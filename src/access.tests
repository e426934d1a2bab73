import calls { Edit, Seen }
import server/access_test { Customer }
import server/scenarios { Reply, TestClient, anonymous, checkpoint }
import server/two_worlds
import ./account { applied, joined, mailed_code, signed_in }
import ./chart
import ./claims
import ./decisions
import ./draws
import ./entries
import ./fair_notice
import ./handovers
import ./helpers {
  case_on, disable, give_full_notice, list_item, listing, next_draw, run_draw, take_name,
  wanted_item,
}
import ./items { Listing }
import ./main { play }
import ./people { id_of, invited }
import ./reset
import ./results
import ./sample

// This fails if a user can see or change what's another's, or use what's only for a steward. It
// finds each export by itself. The list has what the club is meant to share.
test "each route keeps users apart" with scenarios {
  set_time_limit(5m)
  access_test.run(play, set_up_users, [
    :shared("/_calls/account/join"),
    :shared("/_calls/reset/*"),
    :shared("/_calls/chart/*"),
    :shared("/_calls/results/*"),
    :shared_reply("/_calls/seasons/dateline"),  // The whole club has one count of draws.
    :shared_input("/_calls/entries/*", "number"),
    :shared_input("/_calls/claims/make", "number"),
  ])
}

// The test above tries this too, but only notes it if a change to the set-up stops it doing so.
test "a steward who has been disabled can't give notice" with scenarios {
  play(() => {
    (steward, leaver) = (signed_in("steward"), invited("ed", :steward).0)
    _ = list_item(steward, "Flask")
    giving = Server.fair_notice.give(Seen.of(leaver.send(Server.fair_notice.needed())))
    disable(steward, "ed")
    expect leaver.send(giving) fails e and e.kind is :signed_out
    steward.send(giving)
  })
}

// The first test lets a `:shared` route send anything. This one plays a scene twice, changing only
// a secret, and fails if any route then sends an outsider something different.
test "only a steward can tell what a member's email address is" with scenarios {
  set_time_limit(5m)
  two_worlds.run(play, worlds => {
    (steward, (bo, _)) = (signed_in("steward"), invited("bo"))
    _ = worlds.secretly_either(
      owner: steward,
      outsiders: [bo, anonymous()],
      () => steward.post_call(Server.people.invite("Ann", "ann@example.com")),
      () => steward.post_call(Server.people.invite("Ann", "amy@example.com")),
    )
    try_other_writes([bo, anonymous()])
  })
}

test "only a steward can tell the address of a winner, or of an item's owner" with scenarios {
  set_time_limit(5m)
  two_worlds.run(play, worlds => {
    (steward, bo) = (signed_in("steward"), joined("bo"))
    _ = worlds.secretly_either(
      owner: steward,
      outsiders: [copy bo, anonymous()],
      () => win_and_own_as_tom(steward, "tom1"),
      () => win_and_own_as_tom(steward, "tom2"),
    )
    try_other_writes([bo, anonymous()])
  })
}

fn win_and_own_as_tom(steward: TestClient, mailbox: Str) -> Reply {
  var (tom, tom_id) = invited(mailbox)
  take_name(tom, "Tom")

  // The outsiders try the scene's own requests, and would otherwise sign in with his password.
  tom = tom.with_login(
    tom.post_call(Server.account.change_password("a-password", "his-own-secret"))
  )
  (_, cap) = (wanted_item(steward, "Flask", [copy tom]), list_item(steward, "Cap"))
  give_full_notice(steward)
  run_draw(steward, 1)
  tom.send(Server.claims.make(cap, "A dent"))
  steward.post_call(Server.decisions.uphold(case_on(steward, cap), tom_id))
}

test "only a steward can tell what an item's hidden detail is" with scenarios {
  set_time_limit(5m)
  two_worlds.run(play, worlds => {
    (steward, bo) = (signed_in("steward"), joined("bo"))
    _ = worlds.secretly_either(
      owner: steward,
      outsiders: [copy bo, anonymous()],
      () => steward.post_call(Server.items.add(Listing { ..listing("Flask"), detail: "A dent" })),
      () => steward.post_call(Server.items.add(Listing {
        ..listing("Flask"),
        detail: "Blue tape",
      })),
    )
    try_other_writes([bo, anonymous()])
  })
}

test "another member can't tell that an item has been claimed" with scenarios {
  set_time_limit(5m)
  two_worlds.run(play, worlds => {
    (ann, bo, flask) = (joined("ann"), joined("bo"), list_item(signed_in("steward"), "Flask"))
    ann.send(Server.entries.enter(flask))
    claiming = Server.claims.make(flask, "A dent")
    _ = worlds.secretly(owner: ann, outsiders: [bo, anonymous()], () => ann.post_call(claiming))
    try_other_writes([bo, anonymous()])
  })
}

test "a claimant can't tell that they have a rival" with scenarios {
  set_time_limit(5m)
  two_worlds.run(play, worlds => {
    (ann, bo, flask) = (joined("ann"), joined("bo"), list_item(signed_in("steward"), "Flask"))
    bo.send(Server.claims.make(flask, "Blue tape"))
    _ = worlds.secretly(
      owner: ann,
      outsiders: [bo],
      () => ann.post_call(Server.claims.make(flask, "A dent")),
    )
    try_other_writes([bo])
  })
}

test "another member can't tell whom an item was returned to" with scenarios {
  set_time_limit(5m)
  two_worlds.run(play, worlds => {
    (steward, ann, bo, cy) = (signed_in("steward"), joined("ann"), joined("bo"), joined("cy"))
    flask = list_item(steward, "Flask")
    for member in [ann, bo, copy cy] { member.send(Server.claims.make(flask, "A dent")) }
    (case, ann_id, bo_id) = (case_on(steward, flask), id_of(steward, "ann"), id_of(steward, "bo"))
    _ = worlds.secretly_either(
      owner: steward,
      outsiders: [cy],
      () => steward.post_call(Server.decisions.uphold(case, ann_id)),
      () => steward.post_call(Server.decisions.uphold(case, bo_id)),
    )
    try_other_writes([cy])
  })
}

// Anyone on the steward's network can see how long each reply to her is, even over TLS.
test "the length of the steward's reply doesn't say whether a guess was right" with scenarios {
  play(() => {
    (steward, ann) = (signed_in("steward"), joined("ann"))
    flask = list_item(steward, "Flask")
    browser = steward.with_header("accept-encoding", "gzip")
    padding = "🚣".repeat(300)  // A short reply would never be compressed.
    ann.send(Server.claims.make(flask, "Initials KMW" + padding))
    var lengths = List<Int>()
    for detail in ["Initials KMW", "Initials JQB"] {
      listed = steward.send(Server.items.as_listed(flask))
      _ = steward.send(Server.items.update(flask, Edit.of(listed, Listing { ..listed, detail })))
      reply = browser.post_call(Server.decisions.cases())
      expect reply.status() == 200
      lengths.push(reply.bytes().size)
    }

    expect lengths[0] == lengths[1]
  })
}

// ## Through a draw

// In each of these, the draw gives out one item and holds the other over.
const won = 1
const held_over = 2

test "a draw tells nobody the hidden detail of an item that's won or held over" with scenarios {
  set_time_limit(5m)
  two_worlds.run(play, worlds => {
    (steward, ann, cy) = (signed_in("steward"), joined("ann"), joined("cy"))
    outsiders = [copy ann, copy cy]
    _ = worlds.secretly_either(
      owner: steward,
      outsiders: outsiders,
      () => list_both(steward, "A dent"),
      () => list_both(steward, "Blue tape"),
    )

    // Ann's guess is right in just one of the worlds.
    _ = claim_both_and_lose_one(steward, ann, "ann", "A dent")
    enter_and_draw(steward, cy)
    try_other_writes(outsiders)
  })
}

test "a draw tells no other member the words of a claim that's open or rejected" with scenarios {
  set_time_limit(5m)
  two_worlds.run(play, worlds => {
    (steward, ann, cy) = (signed_in("steward"), joined("ann"), joined("cy"))
    _ = list_both(steward, "A dent")
    _ = worlds.secretly_either(
      owner: ann,
      outsiders: [copy cy],
      () => claim_both_and_lose_one(steward, ann, "ann", "A dent"),
      () => claim_both_and_lose_one(steward, ann, "ann", "Blue tape"),
    )

    enter_and_draw(steward, cy)
    try_other_writes([cy])
  })
}

test "a draw tells no other member whose claim held an item, or was rejected" with scenarios {
  set_time_limit(5m)
  two_worlds.run(play, worlds => {
    (steward, ann, bo, cy) = (signed_in("steward"), joined("ann"), joined("bo"), joined("cy"))
    _ = list_both(steward, "A dent")

    // Both suspects have dots on the chart, which mustn't single out the claimant.
    enter_for_both([copy ann, copy bo])
    _ = worlds.secretly_either(
      owner: steward,
      outsiders: [copy cy],
      () => claim_both_and_lose_one(steward, ann, "ann", "A dent"),
      () => claim_both_and_lose_one(steward, bo, "bo", "A dent"),
    )

    enter_and_draw(steward, cy)
    try_other_writes([cy])
  })
}

test "a claim that was rejected leaves no trace in the draw, or on who wins" with scenarios {
  set_time_limit(5m)
  two_worlds.run(play, worlds => {
    (steward, ann, cy) = (signed_in("steward"), joined("ann"), joined("cy"))
    _ = list_both(steward, "A dent")
    enter_for_both([copy ann])
    ann.send(Server.claims.make(held_over, "Blue tape"))
    _ = worlds.secretly(
      owner: ann,
      outsiders: [copy cy],
      () => claim_and_lose(steward, ann, "ann", "Blue tape"),
    )

    enter_and_draw(steward, cy)
    try_other_writes([cy])
  })
}

fn list_both(steward: TestClient, detail: Detail) -> Reply {
  _ = steward.send(Server.items.add(Listing { ..listing("Flask"), detail }))
  steward.post_call(Server.items.add(Listing { ..listing("Cap"), detail }))
}

fn claim_both_and_lose_one(
  steward: TestClient,
  member: TestClient,
  name: Str,
  words: Detail,
) -> Reply {
  member.send(Server.claims.make(held_over, words))
  claim_and_lose(steward, member, name, words)
}

fn claim_and_lose(steward: TestClient, member: TestClient, name: Str, words: Detail) -> Reply {
  member.send(Server.claims.make(won, words))
  steward.post_call(Server.decisions.reject(case_on(steward, won), id_of(steward, name)))
}

fn enter_for_both(members: [TestClient]) {
  for member in members {
    for number in [won, held_over] { member.send(Server.entries.enter(number)) }
  }
}

fn enter_and_draw(steward: TestClient, outsider: TestClient) {
  enter_for_both([copy outsider])
  give_full_notice(steward)
  run_draw(steward, 1)
  expect outsider.send(Server.results.report(1)) is some(report)
    and report.won.map(line => line.number) == [won]
    and report.held_over.map(line => line.number) == [held_over]
  for number in [won, held_over] { _ = outsider.send(Server.chart.line(number)) }
}

// two_worlds can't make up arguments for these by itself. It compares the replies all the same.
fn try_other_writes(outsiders: [TestClient]) {
  steward = signed_in("steward")
  for i, outsider in outsiders {
    _ = outsider.post_call(Server.draws.run(Seen.of(next_draw(steward))))
    _ = outsider.post_call(Server.handovers.set_collected(1, true))
    _ = outsider.post_call(Server.sample.load())
    _ = outsider.post_call(
      Server.fair_notice.give(Seen.of(steward.send(Server.fair_notice.needed())))
    )

    (guest, since) = ("guest{i}", checkpoint())
    steward.send(Server.people.invite("Guest", "{guest}@example.com"))
    for person in steward.send(Server.people.list()) {
      _ = outsider.post_call(Server.people.withdraw(person.id))
    }

    outsider.send(Server.reset.set_password(mailed_code(guest, since), "a-password"))
  }
}

// ## Setting up the first test

// What an outsider may use comes after `except`, so that a route that's added later is refused too.
const only_for_members =
  "/_calls/* except /_calls/account/* /_calls/reset/* /_calls/session /_calls/sign_out"

// This is called for each of two users, on one server. If the test can't make an export work, it
// prints a line to add here, and a release waits for that.
fn set_up_users(name: Str) -> Customer {
  (user, signed_out, steward) = (joined(name), joined("old-{name}"), signed_in("steward"))
  expect signed_out.post("/_calls/sign_out", "").status() == 204
  newcomer = applied("new-{name}")
  (leaver, leaver_id) = invited("left-{name}", :steward)
  steward.send(Server.people.set_disabled(leaver_id, true))
  steward.send(Server.people.invite("Someone", "asked-{name}@example.com"))
  (user_id, invited_id) = (id_of(steward, name), id_of(steward, "asked-{name}"))
  flask = list_item(steward, "Flask")
  (_, mug) = (wanted_item(steward, "Cap", [copy user]), list_item(steward, "Mug"))
  user.send(Server.claims.make(mug, "It says {name}"))
  (claimant, claimant_id) = invited("claimant-{name}")
  claimant.send(Server.claims.make(flask, "A chip"))

  // Each of these only works once, so they come last, where the test can have everyone else try
  // them first. They leave the user with a prize and a returned item to collect.
  steward.send(Server.decisions.uphold(case_on(steward, mug), user_id))
  steward.send(Server.decisions.reject(case_on(steward, flask), claimant_id))
  steward.send(Server.decisions.reopen(case_on(steward, flask), claimant_id))
  give_full_notice(steward)
  run_draw_without_flag(steward)
  steward.send(Server.people.withdraw(invited_id))
  Customer {
    people: [user],
    staff: [steward],  // She may see every user's data.
    staff_only: [
      "/_calls/people/*", "/_calls/items/*", "/_calls/decisions/*", "/_calls/draws/*",
      "/_calls/sample/*", "/_calls/handovers/list", "/_calls/handovers/set_collected",
      "/_calls/seasons/announce", "/_calls/seasons/begin", "/_calls/seasons/is_unmailed",
      "/_calls/fair_notice/*",
    ],
    refused: [
      (signed_out, "/_calls/account/me"),
      (newcomer, only_for_members),
      (leaver, only_for_members),
    ],
  }
}

// If the draw's request has `was_warned`, whether true or false, the test counts it as part of
// setting up the disabled steward. It then won't have her try anything earlier that only works
// once, such as the notice. So this leaves that argument to its default.
fn run_draw_without_flag(steward: TestClient) {
  var drawing = Server.draws.run(Seen.of(next_draw(steward)))
  drawing.body = drawing.body.replace(`,"was_warned":false`, "")
  expect not drawing.body.contains("was_warned")
  steward.send(drawing)
}

import server/access_test { Customer }
import server/scenarios { anonymous }
import server/two_worlds
import ./account { applied, joined, signed_in }
import ./helpers { case_on, list_item, listing }
import ./items { Listing }
import ./main { play }
import ./people { id_of, invited }
import ./entries
import ./claims
import ./decisions

// This fails if a user can see or change what's another's, or use what's only for a steward. It
// finds each export by itself. The list has what the club is meant to share.
test "each route keeps users apart" with scenarios {
  set_time_limit(5m)
  access_test.run(play, set_up_users, [
    :shared("/_calls/account/join"),
    :shared("/_calls/reset/*"),
    :shared("/_calls/chart/*"),
    :shared("/_calls/results/*"),
    :shared_input("/_calls/entries/*", "number"),
    :shared_input("/_calls/claims/make", "number"),
  ])
}

// The test above lets a `:shared` route send anything. This one plays a scene twice, changing only
// a secret, and fails if any route then sends an outsider something different.
test "only a steward can tell what a member's email address is" with scenarios {
  set_time_limit(5m)
  two_worlds.run(play, worlds => {
    (steward, (bo, _)) = (signed_in("steward"), invited("bo"))
    _ = worlds.secretly_either(
      owner: steward,
      outsiders: [bo, anonymous()],
      () => steward.post_call(Server.people.invite("Ann", "ann@example.com")),
      () => steward.post_call(Server.people.invite("Ann", "amy@example.com")),
    )
  })
}

test "only a steward can tell what an item's hidden detail is" with scenarios {
  set_time_limit(5m)
  two_worlds.run(play, worlds => {
    (steward, bo) = (signed_in("steward"), joined("bo"))
    _ = worlds.secretly_either(
      owner: steward,
      outsiders: [copy bo, anonymous()],
      () => steward.post_call(Server.items.add(Listing { ..listing("Flask"), detail: "A dent" })),
      () => steward.post_call(Server.items.add(Listing {
        ..listing("Flask"),
        detail: "Blue tape",
      })),
    )
  })
}

test "another member can't tell that an item has been claimed" with scenarios {
  set_time_limit(5m)
  two_worlds.run(play, worlds => {
    (ann, bo, flask) = (joined("ann"), joined("bo"), list_item(signed_in("steward"), "Flask"))
    ann.send(Server.entries.enter(flask))
    claiming = Server.claims.make(flask, "A dent")
    _ = worlds.secretly(owner: ann, outsiders: [bo, anonymous()], () => ann.post_call(claiming))
  })
}

test "a claimant can't tell that they have a rival" with scenarios {
  set_time_limit(5m)
  two_worlds.run(play, worlds => {
    (ann, bo, flask) = (joined("ann"), joined("bo"), list_item(signed_in("steward"), "Flask"))
    bo.send(Server.claims.make(flask, "Blue tape"))
    _ = worlds.secretly(
      owner: ann,
      outsiders: [bo],
      () => ann.post_call(Server.claims.make(flask, "A dent")),
    )
  })
}

test "another member can't tell whom an item was returned to" with scenarios {
  set_time_limit(5m)
  two_worlds.run(play, worlds => {
    (steward, ann, bo, cy) = (signed_in("steward"), joined("ann"), joined("bo"), joined("cy"))
    flask = list_item(steward, "Flask")
    for member in [ann, bo, copy cy] { member.send(Server.claims.make(flask, "A dent")) }
    (case, ann_id, bo_id) = (case_on(steward, flask), id_of(steward, "ann"), id_of(steward, "bo"))
    _ = worlds.secretly_either(
      owner: steward,
      outsiders: [cy],
      () => steward.post_call(Server.decisions.uphold(case, ann_id)),
      () => steward.post_call(Server.decisions.uphold(case, bo_id)),
    )
  })
}

// What an outsider may use comes after `except`, so that a route that's added later is refused too.
const only_for_members =
  "/_calls/* except /_calls/account/* /_calls/reset/* /_calls/session /_calls/sign_out"

// This is called for each of two users, on one server. If the test can't make an export work, it
// prints a line to add here, and a release waits for that.
fn set_up_users(name: Str) -> Customer {
  (user, signed_out, steward) = (joined(name), joined("old-{name}"), signed_in("steward"))
  expect signed_out.post("/_calls/sign_out", "").status() == 204
  newcomer = applied("new-{name}")
  (leaver, leaver_id) = invited("left-{name}", :steward)
  steward.send(Server.people.set_disabled(leaver_id, true))
  steward.send(Server.people.invite("Someone", "asked-{name}@example.com"))
  steward.send(Server.people.withdraw(id_of(steward, "asked-{name}")))
  _ = list_item(steward, "Flask")
  Customer {
    people: [user],
    staff: [steward],  // She may see every user's data.
    staff_only: [
      "/_calls/people/*", "/_calls/items/*", "/_calls/decisions/*", "/_calls/draws/*",
      "/_calls/sample/*", "/_calls/handovers/list", "/_calls/handovers/set_collected",
      "/_calls/seasons/announce", "/_calls/seasons/begin",
    ],
    refused: [
      (signed_out, "/_calls/account/me"),
      (newcomer, only_for_members),
      (leaver, only_for_members),
    ],
  }
}

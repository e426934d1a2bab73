// Starts the server on data folders that earlier releases saved. Never make those files afresh,
// since a later release can't write what they hold.
import calls { Edit }
import test_tabs { css }
import server/scenarios { TestClient, anonymous, checkpoint, kill, move_clock, start, wait }
import ./account { mailed_code, signed_in }
import ./claims
import ./helpers {
  announce_draw, case_on, day, entrant_names, give_full_notice, give_role, reject_claim, run_draw,
  texts, winner_of,
}
import ./items { Listing }
import ./mail_helpers { Refusal, mail_to, news_for, set_relay }
import ./main { play_with, usual_settings }
import ./reset
import ./seasons

with scenarios

// The scene has to start the server, so it can set the clock or the relay first.
fn play_from(folder: [(Str, [u8])], scene: fn()) {
  paths = folder.map(((name, _)) => Text("data/{name}"))
  files = List.filled_by(folder.size, i => (paths[i][..], folder[i].1))
  play_with(usual_settings(), files, autostart: false, scene)
}

// A scene hashes passwords in a cheaper way, so the saved ones have to be reset.
fn back_again(name: Str) -> TestClient {
  since = checkpoint()
  anonymous().send(Server.reset.send_link("{name}@example.com"))
  anonymous().send(Server.reset.set_password(mailed_code(name, since), "a-password"))
  signed_in(name)
}

// ## From the first release, with layout 0001

// - Ann won the cap while she was a steward, which she still is, and has entered for the flask.
// - Cy was a steward, and is a member again.
// - Ann, Bo and Cy have claimed the mug, in that order, and Bo has withdrawn.
const first_release = embed "first_release/"

const cap = 1
const flask = 2
const mug = 3

test "someone who was already a steward keeps her win, and her entry stops counting" {
  play_from(first_release, () => {
    start([])
    if each(false, true) {
      kill()
      start([])
    }

    sue = back_again("steward")
    expect winner_of(sue, cap) == "ann" and entrant_names(sue, cap) == ["ann"]
    expect entrant_names(sue, flask).is_empty()
    expect run_draw(sue, 2) fails e and e.message.starts_with("There's nothing to draw")
    give_role(sue, "ann", :member)
    expect entrant_names(sue, flask) == ["ann"]
  })
}

test "a past result shows no notice, and what's in the cupboard needs one" with test_tabs {
  play_from(first_release, () => {
    start([])
    sue = back_again("steward")
    give_role(sue, "ann", :member)
    tab = sue.open_tab("/results")
    expect texts(tab, ".chart .title, .winners-name") == ["Cap", "ann"]
    expect not texts(tab, ".chart")[0].lower_ascii().contains("notice")
    tab.visit("/")
    expect texts(tab, ".chart .title, .wait") == ["Flask", "No notice yet", "Mug", "No notice yet"]
    tab.close()

    expect run_draw(sue, 2) fails e and e.message.ends_with("need notice first.")
    give_full_notice(sue)
    run_draw(sue, 2)
    expect winner_of(sue, flask) == "ann"
  })
}

test "a claim that was already withdrawn is its claimant's only one" {
  play_from(first_release, () => {
    start([])
    bo = back_again("bo")
    expect bo.send(Server.claims.make(mug, "A dent")) fails e and e.kind is :forbidden
    expect bo.send(Server.claims.mine()).map(own => own.description) == ["A red lid"]
  })
}

test "someone who was already a steward stays marked, though one who had stepped down isn't" {
  play_from(first_release, () => {
    start([])
    sue = back_again("steward")
    give_role(sue, "ann", each(:steward, :member))
    expect case_on(sue, mug).value.statements
        .map(made => (copy made.claimant, made.has_been_steward))
      == [("ann", true), ("bo", false), ("cy", false)]
  })
}

// ## From the release before last calls, with layout 0003

// The steward has announced 20 March 2027.
const before_last_calls = embed "before_last_calls/"

test "a day that was already announced mails nobody, until it's moved" {
  play_from(before_last_calls, () => {
    start([])
    since = checkpoint()
    sue = back_again("steward")
    expect sue.send(Server.seasons.dateline()).draw_day == day("2027-03-20")
    expect not sue.send(Server.seasons.is_unmailed())
    announce_draw(sue, "2027-03-20")
    wait(1h)
    announce_draw(sue, "2027-03-22")
    wait(1h)
    expect mail_to("steward", since) is [reset_link, last_call]
      and reset_link.contains("/reset#")
      and last_call.contains("22 March 2027")
  })
}

// ## From the release that could lose mail, with layout 0004

// Sue is the steward, and Ann, Bo and Cy are members.
// - The relay refused Ann's "Yours again" for mug No. 4, which was then given up.
// - A notice of 8 January 2027 is unsent to Bo, and one of 9 January to everyone.
// - Bo's claims on cap No. 1, flask No. 2 and bag No. 3 were rejected and reopened. The cap was
//   then returned to him, and his claim on the flask rejected again. None of that mail has gone.
// - Ann has entered for No. 5, whose title is "Old\nhat", and which was found on 0026-12-01.
const with_unsent_mail = embed "with_unsent_mail/"

// The scene begins on 10 January 2027, while the store still has the news that was given up.
fn play_with_unsent_mail(scene: fn()) {
  play_from(with_unsent_mail, () => {
    move_clock(-24h * 50)
    scene()
  })
}

test "news that the earlier release gave up on is sent, and only once" {
  play_with_unsent_mail(() => {
    since = checkpoint()
    for _ in 0..2 {
      start([])
      wait(1h)
    }

    expect news_for("ann", since) == ["Yours again: Mug. Ask the steward for No. 4."]
  })
}

test "a rejection that the earlier release left unsent only goes if it stands, and only once" {
  play_with_unsent_mail(() => {
    since = checkpoint()
    start([])
    wait(1h)
    expect news_for("bo", since) == [
      "The steward didn't accept your claim on No. 2, Flask.",
      "Yours again: Cap. Ask the steward for No. 1.",
    ]
  })
}

test "a claim that the earlier release reopened gets one rejection if it's now rejected again" {
  play_with_unsent_mail(() => {
    since = checkpoint()
    set_relay(:refuses_one(:bo, each(Refusal.all)))
    start([])
    reject_claim(back_again("steward"), 3, "bo")
    set_relay(:works)
    wait(1h)
    expect news_for("bo", since).count(news => news.contains("No. 3")) == 1
  })
}

test "the desk lists the notices that the earlier release left unsent, until they go"
    with test_tabs {
  play_with_unsent_mail(() => {
    since = checkpoint()
    set_relay(:refuses_one(:bo, :no_such_user))
    for _ in 0..each(1, 2) { start([]) }
    wait(15m)
    sue = back_again("steward")
    desk = sue.open_tab("/desk?job=draw")
    expect texts(desk, ".unsent li > *") == ["bo@example.com", "Notice of Jan 8, 2027"]
    desk.close()

    set_relay(:works)
    wait(1h)
    expect texts(sue.open_tab("/desk?job=draw"), ".unsent").is_empty()
    expect ["ann", "bo", "cy"].map(
      name => mail_to(name, since).count(body => body.contains("in the cupboard"))
    ) == [1, 2, 1]
  })
}

// This runs in Chromium, whose fields can't hold a line break.
test "an item that was saved with nonsense is shown, can be corrected elsewhere, and is drawn"
    with test_tabs {
  set_time_limit(5m)
  play_with_unsent_mail(() => {
    start([])
    (sue, hat) = (back_again("steward"), 5)
    saved = sue.send(Server.items.as_listed(hat))
    expect saved.title == "Old\nhat" and saved.found_on == day("0026-12-01")
    desk = sue.open_tab("/")
    expect desk.bounding_box(css(".title", text: "Old hat")).width > 0.0
    desk.visit("/items/5")
    desk.type("Where it was found", "Slipway")
    desk.click("Save")
    expect desk.is_visible("The listing has been saved.")
    desk.close()
    moved = Listing { ..saved, place: "Slipway" }
    expect sue.send(Server.items.as_listed(hat)) == moved

    for bad in [
      Listing { ..moved, title: "Old\ncap" },
      Listing { ..moved, found_on: day("0026-12-02") },
    ] {
      expect sue.send(Server.items.update(hat, Edit.of(moved, bad), may_end_notice: true)) fails _
    }

    move_clock(24h * 14)
    run_draw(sue, 1)
    expect winner_of(sue, hat) == "ann"
  })
}

import calls { Edit }
import test_tabs { css }
import server/scenarios { TestClient, checkpoint, kill, start, wait }
import ./account { applied, joined, signed_in }
import ./claims
import ./helpers {
  day, give_notice, list_item, listing, notice_day, play_race, race, texts, uphold_claim,
}
import ./items { Listing }
import ./mail_helpers { mail_to }
import ./main { play, play_with, usual_settings }
import ./people { invited }

with scenarios

fn numbers_needing_notice(steward: TestClient) -> List<Int> {
  steward.send(Server.fair_notice.needed()).map(line => line.number)
}

test "only a steward gives notice, and only once for an item, even after a restart" {
  play(() => {
    (sue, ann) = (signed_in("steward"), joined("ann"))
    expect give_notice(sue) fails e and e.message == "No item needs notice."
    flask = list_item(sue, "Flask")
    giving = Server.fair_notice.give(Seen.of(sue.send(Server.fair_notice.needed())))
    for outsider in [copy ann, applied("cy")] {
      expect outsider.send(giving) fails e and e.kind is :forbidden
      expect numbers_needing_notice(outsider) fails e and e.kind is :forbidden
    }

    expect notice_day(ann, flask) is none
    sue.send(giving)
    kill()
    start([])
    wait(24h)
    expect sue.send(giving) fails e and e.message == "No item needs notice."
    expect notice_day(ann, flask) == day("2027-03-01")
  })
}

test "a notice covers what's in the cupboard and has none, whether or not it's claimed" {
  play(() => {
    (sue, bo) = (signed_in("steward"), joined("bo"))
    _ = list_item(sue, "Flask")
    give_notice(sue)
    wait(24h)
    (cap, bag, hat) = (list_item(sue, "Cap"), list_item(sue, "Bag"), list_item(sue, "Hat"))
    for number in [cap, hat] { bo.send(Server.claims.make(number, "A dent")) }
    uphold_claim(sue, hat, "bo")
    sue.send(Server.items.remove(bag, Seen.of(listing("Bag"))))
    expect numbers_needing_notice(sue) == [cap]
    give_notice(sue)
    expect [1, cap, bag, hat].map(number => notice_day(bo, number))
      == [some(day("2027-03-01")), some(day("2027-03-02")), none, none]
  })
}

type Meanwhile = listed | removed | renamed | moved | detail_changed | claimed | joined

test "a notice is refused exactly when its list has changed since the steward saw it" {
  play(() => {
    (sue, ed, ann) = (signed_in("steward"), invited("ed", :steward).0, joined("ann"))
    (flask, cap) = (list_item(sue, "Flask"), list_item(sue, "Cap"))
    giving = Server.fair_notice.give(Seen.of(sue.send(Server.fair_notice.needed())))

    (meanwhile, was) = (each(Meanwhile.all), listing("Cap"))
    var now = copy was
    match meanwhile {
      :listed => _ = list_item(ed, "Bag")
      :removed => ed.send(Server.items.remove(cap, Seen.of(was)))
      :renamed => now.title = "Hat"
      :moved => now.place = "Slipway"
      :detail_changed => now.detail = "A stain"
      :claimed => ann.send(Server.claims.make(cap, "A dent"))
      :joined => _ = joined("bo")
    }

    if now != was { _ = ed.send(Server.items.update(cap, Edit.of(was, now))) }

    if meanwhile is :detail_changed | :claimed | :joined {
      sue.send(giving)
      expect notice_day(ann, flask) == day("2027-03-01")
    } else {
      expect sue.send(giving) fails e and e.message.contains("have just changed")
      expect notice_day(ann, flask) is none
    }
  })
}

test "when two stewards give notice at once, one of them is refused" {
  play_race(delay => {
    (sue, ed) = (signed_in("steward"), invited("ed", :steward).0)
    (_, since) = (list_item(sue, "Flask"), checkpoint())
    giving = Server.fair_notice.give(Seen.of(sue.send(Server.fair_notice.needed())))
    replies = race(delay, (sue, giving), (ed, giving))
    expect replies.map(reply => reply.status()).sorted() == [200, 400]
    wait(1m)
    expect mail_to("steward", since).size == 1 and mail_to("ed", since).size == 1
  })
}

test "a notice is refused if the site's mail isn't set up" {
  missing: Str = each("SMTP=", "MAIL_FROM=", "SITE_URL=")
  play_with(usual_settings().filter(setting => not setting.starts_with(missing)), [], () => {
    sue = signed_in("steward")
    flask = list_item(sue, "Flask")
    expect give_notice(sue) fails e and e.message == "This site can't send email yet."
    expect notice_day(sue, flask) is none
  })
}

// ## Through the page

test "the steward sees what needs notice and how many will be mailed, and may back out"
    with test_tabs {
  play(() => {
    (sue, ann) = (signed_in("steward"), joined("ann"))
    desk = sue.open_tab("/desk?job=notice")
    expect desk.is_visible("No item needs notice.") and desk.is_disabled("Give notice")
    (flask, _) = (list_item(sue, "Flask", found_on: "2026-12-01"), list_item(sue, "Cap"))
    _ = (joined("bo"), applied("cy"))
    desk.reload()
    expect texts(desk, "[role=tab] .tally, .callout p, .ledger b, .ledger small") == [
      "2",
      "2 items need notice. 3 people will be mailed, and the wait for a draw will end on Mar 15, 2027.",
      "Flask",
      "No. 1 · Something else · Dock · Found on Dec 1, 2026",
      "Cap",
      "No. 2 · Something else · Dock · Found on Feb 19, 2027",
    ]

    since = checkpoint()
    desk.click("Give notice")
    expect desk.has_text(css("dialog"), "3 people will be mailed.")
    desk.click("Cancel")
    expect notice_day(ann, flask) is none
    desk.click("Give notice")
    desk.click("Mail the club")
    expect texts(desk, "[role=tab] .tally, .callout p, .ledger b") == ["No item needs notice."]
    wait(1m)
    expect notice_day(ann, flask) == day("2027-03-01") and mail_to("ann", since).size == 1
  })
}

test "an item that's listed while the steward is confirming stops her notice" with test_tabs {
  play(() => {
    (sue, ed) = (signed_in("steward"), invited("ed", :steward).0)
    _ = list_item(sue, "Flask")
    desk = sue.open_tab("/desk?job=notice")
    desk.click("Give notice")
    _ = list_item(ed, "Cap")
    wait(each(0s, 20s))
    desk.click("Mail the club")
    wait(20s)
    expect numbers_needing_notice(sue) == [1, 2] and texts(desk, ".ledger b") == ["Flask", "Cap"]
    expect desk.screen().contains("changed")
  })
}

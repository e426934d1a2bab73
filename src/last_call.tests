import calls { Edit }
import test_tabs { css }
import server/scenarios { TestClient, checkpoint, kill, start, wait }
import ./account { applied, joined, signed_in }
import ./claims
import ./helpers {
  announce_draw, bag, cap, day, disable, flask, give_notice, give_role, new_club, notice_day,
  play_race, race, run_draw, status_of, texts, wanted_item,
}
import ./mail_helpers { expect_mail, set_relay }
import ./main { play, usual_settings }
import ./people { invited }
import ./seasons { Announcement }

with scenarios

const everyone: [Str] = ["steward", "ann", "bo"]
const cap_and_flask = "No. 1: Cap (1 entrant)\nNo. 2: Flask (2 entrants)"

// A new club in which Ann and Bo have entered for the flask, once its notice of 1 March has gone.
fn club_with_notice() -> (TestClient, TestClient, TestClient) {
  (sue, ann, bo) = new_club()
  for member in [copy ann, copy bo] { member.send(Server.entries.enter(flask)) }
  give_notice(sue)
  wait(1m)
  (sue, ann, bo)
}

fn letter(date: Str, lines: Str) -> Text {
  list: Text = if lines == "" {
    "Nothing is in the draw yet."
  } else {
    "Going into the draw so far:\n\n{lines}"
  }

  """
    The next draw has been announced for {date}.

    {list}

    The list may still change, since the draw goes by how things stand when it's run. To enter for something, or to say that it's yours, see the chart.

    https://app.example/

    """
}

test "everyone gets one mail of their own, and the draw isn't bound by it" {
  play(() => {
    (sue, _, bo) = club_with_notice()
    since = checkpoint()
    announce_draw(sue, "2027-03-20")
    expect_mail(since, everyone, [letter("20 March 2027", cap_and_flask)])
    for name in everyone {
      expect since.places_reached("{name}@example.com") == [:mail("{name}@example.com")]
    }

    expect since.outgoing_calls("MAIL")
      .all(mail => mail.header("subject") == "Last call for the draw on 20 March 2027")

    later = checkpoint()
    bo.send(Server.entries.enter(bag))
    wait(24h * 19)
    run_draw(sue, 1)
    wait(1h)
    expect [flask, cap, bag].all(number => status_of(bo, number) is :won)
    expect later.outgoing_calls("MAIL").map(mail => mail.body.starts_with("You've won"))
      == [true, true, true]
  })
}

test "an item is listed only if its wait will be over, and moving the day mails everyone again" {
  play(() => {
    (sue, _, bo) = club_with_notice()
    wait(24h * 5)
    hat = wanted_item(sue, "Hat", [copy bo])
    give_notice(sue)
    scarf = wanted_item(sue, "Scarf", [copy bo])
    wait(1m)
    since = checkpoint()
    announce_draw(sue, "2027-03-19")
    wait(1m)
    announce_draw(sue, "2027-03-20")
    expect_mail(since, everyone, [
      letter("19 March 2027", cap_and_flask),
      letter("20 March 2027", "{cap_and_flask}\nNo. 4: Hat (1 entrant)"),
    ])

    // A mailbox would hide a second mail that had the first one's id.
    expect Set.of(since.outgoing_calls("MAIL").map(mail => mail.header("message-id"))).size == 6
    expect [flask, hat, scarf].map(number => notice_day(bo, number))
      == [some(day("2027-03-01")), some(day("2027-03-06")), none]
  })
}

test "an empty draw is mailed, but not a day that's saved again, cleared or refused" {
  play(() => {
    (sue, ann, _) = club_with_notice()
    since = checkpoint()
    announce_draw(sue, "2027-03-14")
    expect_mail(since, everyone, [letter("14 March 2027", "")])

    later = checkpoint()
    for date in ["2027-03-14", ""] {
      announce_draw(sue, date)
      expect_mail(later, everyone, [])
    }

    expect announce_draw(sue, "2027-02-28") fails e and e.message == "That day has already passed."
    expect announce_draw(ann, "2027-03-20") fails e and e.kind is :forbidden
    outdated =
      Edit.of(Announcement { day: day("2027-03-14") }, Announcement { day: day("2027-03-20") })
    expect sue.send(Server.seasons.announce(outdated)) fails e and e.code == "changed_elsewhere"
    expect_mail(later, everyone, [])
  })
}

test "just the club's members and stewards are mailed, and just its members are counted" {
  play(() => {
    (sue, _, _) = club_with_notice()
    disable(sue, "bo")
    _ = applied("cy")
    sue.send(Server.people.invite("Di", "di@example.com"))
    wait(1m)
    since = checkpoint()
    announce_draw(sue, "2027-03-15")
    expect_mail(
      since,
      ["steward", "ann"],
      [letter("15 March 2027", "No. 1: Cap (1 entrant)\nNo. 2: Flask (1 entrant)")],
    )
  })
}

test "the mail reads the same whether or not an item is claimed" {
  play(() => {
    (sue, _, bo) = club_with_notice()
    for number in [flask, cap, bag] {
      if each(false, true) { bo.send(Server.claims.make(number, "Blue tape")) }
    }

    since = checkpoint()
    announce_draw(sue, "2027-03-20")
    expect_mail(since, everyone, [letter("20 March 2027", cap_and_flask)])
  })
}

test "when two stewards announce at once, only the day that's saved is mailed, and only once" {
  dates = ["2027-03-20", each("2027-03-20", "2027-03-22")]
  play_race(delay => {
    (sue, ed) = (club_with_notice().0, invited("ed", :steward).0)
    since = checkpoint()
    announcing = dates.map(
      date => Server.seasons.announce(
        Edit.of(Announcement { day: none }, Announcement { day: day(date) })
      )
    )
    replies = race(delay, (sue, announcing[0]), (ed, announcing[1]))
    expect replies.map(reply => reply.status()).sorted() == [200, 400]
    saved = day(dates[if replies[0].status() == 200 { 0 } else { 1 }])
    expect sue.send(Server.seasons.dateline()).draw_day == saved
    expect_mail(
      since,
      ["steward", "ed", "ann", "bo"],
      [letter("{saved.day} March 2027", cap_and_flask)],
    )
  })
}

// ## Late mail

test "after an outage and a restart, only the latest day is mailed, with its list as it was" {
  play(() => {
    (sue, ann, _) = club_with_notice()
    since = checkpoint()
    set_relay(:down)
    announce_draw(sue, "2027-03-20")
    announce_draw(sue, "2027-03-22")
    ann.send(Server.entries.withdraw(cap))
    kill()
    start([])
    wait(each(1m, 120h))
    set_relay(:works)
    expect_mail(since, everyone, [letter("22 March 2027", cap_and_flask)])
  })
}

test "a mail that's unsent is dropped once its day is cleared, by hand or by the draw" {
  play(() => {
    (sue, _, _) = club_with_notice()
    wait(24h * 14)
    since = checkpoint()
    set_relay(:down)
    announce_draw(sue, "2027-03-15")
    is_drawn = each(false, true)
    if is_drawn { run_draw(sue, 1) } else { announce_draw(sue, "") }
    set_relay(:works)
    wait(1h)
    expect since.outgoing_calls("MAIL").map(mail => mail.body.starts_with("You've won"))
      == List.filled(if is_drawn { 2 } else { 0 }, true)
  })
}

test "going back to a day doesn't bring back its dropped mail, and saving it again drops none" {
  play(() => {
    (sue, ann, _) = club_with_notice()
    since = checkpoint()
    set_relay(:down)
    announce_draw(sue, "2027-03-20")
    between: Str = each("2027-03-22", "", "2027-03-20")
    announce_draw(sue, between)
    ann.send(Server.entries.withdraw(cap))
    announce_draw(sue, "2027-03-20")
    expect announce_draw(sue, "2027-02-28") fails _
    set_relay(:works)
    lines: Str = if between == "2027-03-20" { cap_and_flask } else { "No. 2: Flask (2 entrants)" }
    expect_mail(since, everyone, [letter("20 March 2027", lines)])
  })
}

test "a late mail leaves out whoever has come or gone since" {
  play(() => {
    ((sue, _, _), _) = (club_with_notice(), applied("cy"))
    since = checkpoint()
    set_relay(:down)
    announce_draw(sue, "2027-03-20")
    disable(sue, "bo")
    give_role(sue, "cy", :member)
    set_relay(:works)
    expect_mail(since, ["steward", "ann"], [letter("20 March 2027", cap_and_flask)])
  })
}

test "a day is saved once and with its mail, even if the server crashes or its disk fails" {
  set_time_limit(5m)
  play(() => {
    (sue, _) = (signed_in("steward"), joined("ann"))
    since = checkpoint()
    change = Edit.of(Announcement { day: none }, Announcement { day: day("2027-03-20") })
    same_call = sue.with_header("idempotency-key", "the-announcement")
    _ = simulate(() => same_call.post_call(Server.seasons.announce(change)))
    _ = same_call.send(Server.seasons.announce(change))
    wait(1h)

    // A crash can make a relay take one mail twice, and its id lets a mailbox hide the second.
    for name in ["steward", "ann"] {
      sent = since.outgoing_calls("MAIL {name}@example.com")
      expect Set.of(sent.map(mail => mail.header("message-id"))).size == 1
    }
  })
}

// ## Through the page

const nobody_was_mailed = "Nobody was mailed. The day is on the front page, but this site couldn't send email when it was announced."

fn restart_without(settings: Str) {
  kill()
  start(settings.words().list().map(name => Text("{name}=")))
}

fn restart_with_mail() {
  kill()
  start(usual_settings())
}

test "the form says beforehand that it will mail the club, and does" with test_tabs {
  play(() => {
    desk = club_with_notice().0.open_tab("/desk?job=calendar")
    expect desk.screen().contains("Announcing a day, or moving it, mails every member and steward")
    since = checkpoint()
    desk.type("Day of the draw", "2027-03-20")
    desk.click("Announce it")
    expect desk.is_visible("The front page has been updated.") and texts(desk, "form .alert") == []

    // Pressing again saves the same day.
    wait(1m)
    desk.click("Announce it")
    desk.close()
    expect_mail(since, everyone, [letter("20 March 2027", cap_and_flask)])
  })
}

test "with no mail settings the day is announced, and the steward is told that nobody was mailed"
    with test_tabs {
  play(() => {
    (sue, ann, _) = club_with_notice()
    var desk = sue.open_tab("/desk?job=calendar"), since = checkpoint()
    restart_without(each("SMTP MAIL_FROM SITE_URL", "SMTP", "MAIL_FROM", "SITE_URL"))
    desk.type("Day of the draw", "2027-03-20")
    desk.click("Announce it")
    expect texts(desk, "form .alert") == [nobody_was_mailed]
    desk.close()
    chart = ann.open_tab("/")
    expect texts(chart, ".kicker") == ["Next draw: Saturday, March 20, 2027"]
    chart.close()

    restart_with_mail()
    announce_draw(sue, "2027-03-20")
    expect_mail(since, everyone, [])
    desk = sue.open_tab("/desk?job=calendar")
    expect texts(desk, "form .alert") == [nobody_was_mailed]

    is_moved = each(true, false)
    desk.type("Day of the draw", if is_moved { "2027-03-22" } else { "" })
    desk.click("Announce it")
    expect texts(desk, "form .alert") == []
    desk.close()
    expect_mail(
      since,
      everyone,
      if is_moved { [letter("22 March 2027", cap_and_flask)] } else { [] },
    )
  })
}

test "an unsent mail outlasts missing settings, unless its day is moved meanwhile" {
  play(() => {
    (sue, _, _) = club_with_notice()
    since = checkpoint()
    set_relay(:down)
    announce_draw(sue, "2027-03-20")

    // With none of the three, a test's build would print the mail, as `stet run` does.
    restart_without(each("SMTP", "MAIL_FROM", "SITE_URL"))
    is_moved = each(true, false)
    if is_moved { announce_draw(sue, "2027-03-22") }
    announce_draw(sue, "2027-03-20")
    expect sue.send(Server.seasons.is_unmailed()) == is_moved
    set_relay(:works)
    restart_with_mail()
    expect_mail(
      since,
      everyone,
      if is_moved { [] } else { [letter("20 March 2027", cap_and_flask)] },
    )
  })
}

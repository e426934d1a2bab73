import test_tabs { css }
import server/scenarios { becomes_true, wait }
import ./account { joined, signed_in }
import ./helpers { day, give_full_notice, give_role, new_club, run_draw, texts, wanted_item }
import ./main { play }

with scenarios

test "the draw waits for the day that was announced, and can be run late" with test_tabs {
  play(() => {
    (steward, ann) = (signed_in("steward"), joined("ann"))
    _ = wanted_item(steward, "Flask", [copy ann])
    give_full_notice(steward)
    desk = steward.open_tab("/desk?job=calendar")
    desk.type("Day of the draw", "2027-03-14")
    desk.click("Announce it")
    expect desk.is_visible("That day has already passed.")
    desk.type("Day of the draw", "2027-03-16")
    desk.click("Announce it")
    desk.close()
    expect run_draw(steward, 1) fails e
      and e.message.starts_with("The draw was announced for a later day.")

    for announcement in [
      "Next draw: Tuesday, March 16, 2027",
      "The draw is today",
      "The draw was due on Mar 16, and may be run at any time",
    ] {
      tab = ann.open_tab("/")
      expect texts(tab, ".kicker") == [announcement]
      tab.close()
      wait(24h)
    }

    run_draw(steward, 1)
    expect texts(ann.open_tab("/"), ".kicker") == ["No day has been set for the next draw"]
  })
}

test "the desk offers the draw on the day itself, and not before" with test_tabs {
  play(() => {
    steward = signed_in("steward")
    _ = wanted_item(steward, "Flask", [joined("ann")])
    give_full_notice(steward)
    _ = steward.send(Server.seasons.announce(announcing("2027-03-16")))
    desk = steward.open_tab("/desk?job=draw")
    expect desk.is_disabled("Run the draw") and desk.screen().contains("announced it for Mar 16")
    desk.close()
    wait(24h)
    expect steward.open_tab("/desk?job=draw").is_enabled("Run the draw")
    run_draw(steward, 1)
  })
}

test "a new season forgets who has won, and keeps the cupboard and the results" with test_tabs {
  play(() => {
    (steward, ann) = (signed_in("steward"), joined("ann"))
    _ = wanted_item(steward, "Flask", [copy ann])
    give_full_notice(steward)
    run_draw(steward, 1)
    _ = wanted_item(steward, "Cap", [copy ann])
    tab = ann.open_tab("/")
    expect tab.count(css(".dots .had-won")) == 1

    desk = steward.open_tab("/desk?job=calendar")
    desk.type("Name of the season", "Summer")
    desk.click("Begin the season")
    desk.click("Begin it")
    tab.reload()
    expect tab.count(css(".dots .dot")) == 1 and tab.count(css(".dots .had-won")) == 0
    expect texts(tab, ".dateline") == ["Summer · Monday, March 15, 2027"]
    tab.click("Results")
    expect tab.is_visible("No. 1, Opening season")
  })
}

test "a season that another steward begins closes the question, and an old request is refused"
    with test_tabs {
  play(() => {
    (sue, _, bo) = new_club()
    give_role(sue, "bo", :steward)
    desk = bo.open_tab("/desk?job=calendar")
    desk.type("Name of the season", "Autumn")
    desk.click("Begin the season")
    expect desk.is_visible("Begin “Autumn”?")
    sue.send(Server.seasons.begin(Seen.of(1), "Summer"))
    expect becomes_true(20s, () => desk.count(css("dialog[open]")) == 0)
    expect bo.send(Server.seasons.begin(Seen.of(1), "Autumn")) fails e
      and e.message == "A new season has just begun."
    dateline = bo.send(Server.seasons.dateline())
    expect dateline.season == "Summer" and dateline.season_number == 2
  })
}

test "a member can't announce a draw or begin a season" {
  play(() => {
    ann = joined("ann")
    expect ann.send(Server.seasons.announce(announcing("2027-04-01"))) fails e
      and e.kind is :forbidden
    expect ann.send(Server.seasons.begin(Seen.of(1), "Mine")) fails e and e.kind is :forbidden
  })
}

fn announcing(text: Str) -> Edit<Announcement> {
  Edit.of(Announcement { day: none }, Announcement { day: day(text) })
}

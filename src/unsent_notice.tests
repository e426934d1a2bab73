// The desk's draw warns the steward while a notice's mail is unsent.
import test_tabs { BrowserTab, css }
import server/scenarios { TestClient, becomes_true, checkpoint, kill, move_clock, start, wait }
import ./helpers {
  cap, disable, enable, give_full_notice, give_notice, list_item, new_club, status_of, texts,
  winner_of,
}
import ./mail_helpers { Member, Relay, mail_to, news_for, set_relay, stall_relay }
import ./main { play, usual_settings }
import ./people { id_of }

with scenarios, test_tabs

// Each address, and then its day.
fn unsent_on(desk: BrowserTab) -> List<Text> { texts(desk, ".unsent li > *") }

fn question_warns(desk: BrowserTab) -> Bool {
  expect desk.is_visible("Draw now")
  desk.has_text(css("dialog"), "Notice hasn't been mailed to")
}

test "after an outage the steward is warned and may back out, and once the mail goes she isn't" {
  play(() => {
    ((sue, _, _), since) = (new_club(), checkpoint())
    set_relay(:down)
    give_notice(sue)
    kill()
    start([])
    move_clock(24h * 14)
    desk = sue.open_tab("/desk?job=draw")
    expect unsent_on(desk) == [
      "ann@example.com", "Notice of Mar 1, 2027",
      "bo@example.com", "Notice of Mar 1, 2027",
      "steward@example.com", "Notice of Mar 1, 2027",
    ]
    desk.click("Run the draw")
    expect question_warns(desk)
    desk.click("Cancel")
    expect status_of(sue, cap) is :free

    set_relay(:works)
    expect becomes_true(15m, () => desk.count(css(".unsent")) == 0)
    for name in ["steward", "ann", "bo"] { expect mail_to(name, since).size == 1 }
    wait(1s)
    desk.click("Run the draw")
    expect not question_warns(desk)
  })
}

test "one dead address is listed for the steward alone, stops no draw, and goes once it's disabled" {
  play(() => {
    (sue, ann, _) = new_club()
    set_relay(:refuses_one(:bo, :no_such_user))
    give_notice(sue)
    wait(1m)
    move_clock(24h * 14)
    desk = sue.open_tab("/desk?job=draw")
    expect unsent_on(desk) == ["bo@example.com", "Notice of Mar 1, 2027"]

    tab = ann.open_tab("/")
    for screen in ["/desk?job=draw", "/items/1", "/results", "/card", "/people"] {
      tab.visit(screen)
    }

    expect not tab.received_text().contains("bo@example.com")
    expect not tab.received_text().contains(id_of(sue, "bo"))

    since = checkpoint()
    desk.click("Run the draw")
    expect question_warns(desk)
    desk.click("Draw now")
    wait(1s)
    expect winner_of(ann, cap) == "ann"
    expect news_for("ann", since) == ["You've won: Cap. Ask the steward for No. 1."]

    desk.visit("/desk?job=draw")
    expect unsent_on(desk).size == 2
    disable(sue, "bo")
    expect becomes_true(3s, () => desk.count(css(".unsent")) == 0)
  })
}

test "a question that gave no warning draws nothing, if mail has got stuck since it was asked" {
  play(() => {
    (sue, _, _) = new_club()
    give_full_notice(sue)
    desk = sue.open_tab("/desk?job=draw")
    desk.click("Run the draw")
    expect not question_warns(desk)

    set_relay(:down)
    _ = list_item(sue, "Hat")
    give_notice(sue)
    wait(each(0s, 20s))
    desk.click("Draw now")
    expect status_of(sue, cap) is :free and desk.screen().contains("Nothing was drawn.")

    wait(2s)
    desk.click("Run the draw")
    expect question_warns(desk)
    desk.click("Draw now")
    expect winner_of(sue, cap) == "ann"
  })
}

// ## Whatever has happened

type Step =
  | notice
  | relay(Relay)
  | stall
  | set_disabled(Member, Bool)
  | next_day
  | restart(has_settings: Bool)

type Steps = List<Step> where it.size <= 10

fn take_step(sue: TestClient, step: Step) {
  match step {
    :notice => {
      _ = list_item(sue, "Hat")
      give_notice(sue) catch e { expect e.message == "This site can't send email yet." }
    }
    :relay(relay) => set_relay(relay, optional: true)
    :stall => stall_relay()
    :set_disabled(member, is_disabled) => if is_disabled {
      disable(sue, member.name)
    } else {
      enable(sue, member.name)
    }
    :next_day => move_clock(24h)
    :restart(has_settings) => {
      kill()
      start(if has_settings { usual_settings() } else { ["MAIL_FROM="] })
    }
  }

  wait(5s)
}

// Returns the day in March that a notice was given, going by its mail.
fn day_of(mail: Str) -> Int {
  first_draw_day = mail.cut_text("drawn from ").1?.cut(' ').0.to_int() else panic("not a notice")
  first_draw_day - 14
}

// This asks the relay what was unsent, so it shares no bookkeeping with the server.
test "the desk lists just the people who have a notice still to come" (relay: Relay, steps: Steps) {
  set_time_limit(5m)
  play(() => {
    (sue, _, _) = new_club()
    for step in [Step.relay(relay), :notice, :next_day] + steps { take_step(sue, step) }
    take_step(sue, :relay(:down))
    desk = sue.open_tab("/desk?job=draw")
    (shown, since) = (unsent_on(desk), checkpoint())
    desk.close()

    for step in [Step.restart(true), :relay(:works)] { take_step(sue, step) }
    wait(1h, jumps: 20)
    var came_later = List<Text>()
    for name in ["ann", "bo", "steward"] {
      earliest = mail_to(name, since).map(mail => day_of(mail)).min() else continue
      came_later.append(["{name}@example.com", "Notice of Mar {earliest}, 2027"])
    }

    expect shown == came_later
    expect sue.open_tab("/desk?job=draw").count(css(".unsent")) == 0
  })
}

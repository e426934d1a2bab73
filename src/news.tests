import server/scenarios { checkpoint, kill, start, wait }
import ./account { joined, signed_in }
import ./claims
import ./decisions
import ./helpers {
  bag, cap, case_on, disable, flask, give_full_notice, list_item, new_club, reject_claim,
  reopen_claim, run_draw, uphold_claim, wanted_item,
}
import ./mail_helpers { Refusal, mail_to, news_for, set_relay, slow_relay }
import ./main { play }
import ./people { id_of }

with scenarios

fn letter(words: Str) -> Text { "{words}\n\nhttps://app.example/card\n" }

test "a winner and each claimant are mailed their own news" {
  play(() => {
    steward = signed_in("steward")
    _ = (wanted_item(steward, "Cap", [joined("di")]), list_item(steward, "Flask"))
    for name in ["ann", "bo", "cy"] { joined(name).send(Server.claims.make(flask, "A dent")) }
    give_full_notice(steward)
    wait(1m)
    since = checkpoint()
    reject_claim(steward, flask, "ann")
    uphold_claim(steward, flask, "bo")
    run_draw(steward, 1)
    wait(1m)

    for name in ["ann", "cy"] {
      expect mail_to(name, since)
        == [letter("The steward didn't accept your claim on No. 2, Flask.")]
    }

    expect mail_to("bo", since) == [letter("Yours again: Flask. Ask the steward for No. 2.")]
    expect mail_to("di", since) == [letter("You've won: Cap. Ask the steward for No. 1.")]
  })
}

test "an owner is told once the relay stops refusing, even if it worded that as final" {
  play(() => {
    (sue, ann, _) = new_club()
    ann.send(Server.claims.make(flask, "A dent"))
    since = checkpoint()
    set_relay(:refuses_all(each(Refusal.mailbox_full, :no_such_user)))
    uphold_claim(sue, flask, "ann")
    wait(2s)
    set_relay(:works)
    wait(1h)
    expect mail_to("ann", since) == [letter("Yours again: Flask. Ask the steward for No. 2.")]
  })
}

test "a win and a rejection outlast a restart and five days without a relay" {
  play(() => {
    (sue, _, bo) = new_club()
    give_full_notice(sue)
    bo.send(Server.claims.make(flask, "A dent"))
    wait(1m)
    since = checkpoint()
    set_relay(:down)
    reject_claim(sue, flask, "bo")
    run_draw(sue, 1)
    kill()
    start([])
    wait(120h)
    set_relay(:works)
    wait(1h)
    expect mail_to("ann", since) == [letter("You've won: Cap. Ask the steward for No. 1.")]
    expect mail_to("bo", since) == [letter("The steward didn't accept your claim on No. 2, Flask.")]
  })
}

test "a disabled member is still mailed, through an outage too, until the relay refuses them" {
  is_refused = each(false, true)
  play(() => {
    (sue, ann, _) = new_club()
    ann.send(Server.claims.make(flask, "A dent"))
    disable(sue, "ann")
    since = checkpoint()
    set_relay(if is_refused { :refuses_all(:no_such_user) } else { :down })
    uphold_claim(sue, flask, "ann")
    wait(120h)
    set_relay(:works)
    wait(1h)
    expect mail_to("ann", since).size == if is_refused { 0 } else { 1 }
  })
}

test "an unsent rejection is dropped once its claim is reopened, even if that's rejected again" {
  play(() => {
    (sue, _, bo) = new_club()
    for number in [cap, flask, bag] { bo.send(Server.claims.make(number, "A dent")) }
    since = checkpoint()
    set_relay(:down)
    for number in [cap, flask, bag] { reject_claim(sue, number, "bo") }
    wait(1m)
    for number in [cap, flask, bag] { reopen_claim(sue, number, "bo") }
    uphold_claim(sue, cap, "bo")
    reject_claim(sue, flask, "bo")
    set_relay(:works)
    wait(1h)
    expect since.outgoing_calls("MAIL").size == 2
    expect news_for("bo", since) == [
      "The steward didn't accept your claim on No. 2, Flask.",
      "Yours again: Cap. Ask the steward for No. 1.",
    ]
  })
}

test "a rejection that a slow relay is already taking still comes before the news of the return" {
  play(() => {
    (sue, _, bo) = new_club()
    bo.send(Server.claims.make(cap, "A dent"))
    since = checkpoint()
    slow_relay(5s)
    reject_claim(sue, cap, "bo")
    wait(1s)
    reopen_claim(sue, cap, "bo")
    uphold_claim(sue, cap, "bo")
    wait(1h)
    expect mail_to("bo", since) is [first, last]
      and first.starts_with("The steward didn't accept")
      and last.starts_with("Yours again")
  })
}

test "a return is never saved without its mail, even if the server crashes or its disk fails" {
  set_time_limit(5m)
  play(() => {
    (sue, ann, _) = new_club()
    ann.send(Server.claims.make(cap, "A dent"))
    returning = Server.decisions.uphold(case_on(sue, cap), id_of(sue, "ann"))
    (same_call, since) = (sue.with_header("idempotency-key", "the-return"), checkpoint())
    set_relay(:down)
    _ = simulate(() => same_call.post_call(returning))
    same_call.send(returning)
    start([])
    set_relay(:works)
    wait(15m, jumps: 15)
    expect mail_to("ann", since) == [letter("Yours again: Cap. Ask the steward for No. 1.")]
  })
}

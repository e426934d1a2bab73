import server/scenarios { Checkpoint, checkpoint, last_as_reply, wait }
import ./account { joined, signed_in }
import ./claims
import ./helpers { give_full_notice, list_item, reject_claim, run_draw, uphold_claim, wanted_item }
import ./main { play }

fn only_mail_to(name: Str, since: Checkpoint) -> Text {
  sent = since.outgoing_calls("MAIL {name}@example.com")
  expect sent.size == 1
  copy last_as_reply(sent).body.lines()[0]
}

test "a winner and each claimant are mailed their own news" with scenarios {
  play(() => {
    steward = signed_in("steward")
    (flask, _) = (list_item(steward, "Flask"), wanted_item(steward, "Cap", [joined("di")]))
    for name in ["ann", "bo", "cy"] { joined(name).send(Server.claims.make(flask, "A dent")) }
    give_full_notice(steward)
    wait(1m)
    since = checkpoint()
    reject_claim(steward, flask, "ann")
    uphold_claim(steward, flask, "bo")
    run_draw(steward, 1)
    wait(1m)

    for name in ["ann", "cy"] {
      expect only_mail_to(name, since) == "The steward didn't accept your claim on No. 1, Flask."
    }

    expect only_mail_to("bo", since) == "Yours again: Flask. Ask the steward for No. 1."
    expect only_mail_to("di", since) == "You've won: Cap. Ask the steward for No. 2."
  })
}

// Takes the steps of README.md's example, by the labels that it gives.
import test_tabs { open_tab }
import server/scenarios { checkpoint, wait }
import ./account { join_by_form, signed_in }
import ./helpers { texts }
import ./mail_helpers { mail_to, news_for }
import ./main { play }

test "the example in README.md runs as it's shown" with scenarios, test_tabs {
  play(() => {
    sue = signed_in("steward").open_tab("/desk")
    for label in ["Load the sample", "Load it"] { sue.click(label) }

    ann = open_tab("/")
    join_by_form(ann, "ann")
    sue.visit("/people")
    sue.click("Let in ann@example.com")

    sue.visit("/desk?job=listing")
    sue.type("What it is", "Blue cap")
    sue.type("Where it was found", "Slipway")
    sue.type("Hidden detail", "KM is inked inside")
    sue.type("Kind", "clothing")
    sue.click("List it")
    expect sue.is_visible("Listed as No. 13. Write that on its tag.")

    since = checkpoint()
    sue.visit("/desk?job=notice")
    for label in ["Give notice", "Mail the club"] { sue.click(label) }
    wait(1s)
    for name in ["steward", "ann"] {
      expect mail_to(name, since) is [mail] and mail.contains("15 March 2027:\n\nNo. 13: Blue cap")
    }

    ann.visit("/")
    ann.click("That's mine: Blue cap")
    ann.type("Your description", "My initials are inside")
    ann.click("Send my claim")
    ann.click("I'd like it: Rubber boots, size 6")

    sue.visit("/desk?job=claims")
    for label in ["Return it: ann's claim on Blue cap", "Yes, it's theirs"] { sue.click(label) }

    sue.visit("/desk?job=draw")
    expect sue.is_visible("Draw No. 1. 9 items are ready to be drawn.")
    for label in ["Run the draw", "Draw now"] { sue.click(label) }
    expect texts(sue, "aside :is(h2, a)")[..3]
      == ["Held over from this draw", "Green steel flask", "Mirrored sunglasses"]

    wait(1s)
    to_collect: List<Text> = [
      "You've won: Rubber boots, size 6. Ask the steward for No. 10.",
      "Yours again: Blue cap. Ask the steward for No. 13.",
    ]
    ann.visit("/card")
    expect news_for("ann", since) == to_collect and texts(ann, ".callout").sorted() == to_collect
    sue.visit("/desk?job=handover")
    for title in ["Blue cap", "Rubber boots, size 6"] { sue.click("Collected: {title}") }
    ann.reload()
    expect texts(ann, ".callout").is_empty()
  })
}

# Reviews

## 8 January 2027, at 3791549

I found two bugs, both in the mail about a win or a decision. I found none in the draw, the claims, the secrets or the last call.

### Bugs

**1. The mail about a win or a decision is lost after one refusal, or a long outage.**
- Input: Ann claims a cap. For two seconds the relay answers each recipient with `550 Sending limit exceeded, try later`, or `552 5.2.2 Mailbox full`. In that time Sue gives notice and returns the cap to Ann. Or else the relay is down for five days, as Sue runs a draw that Ann wins, rejects Bo's claim and announces a day.
- Right answer: Ann and Bo get their news once the relay takes mail. NOTES.md says "A member is mailed when they win, and when their claim is decided", and neither it nor README.md gives an exception.
- What it did: the notice and the last call arrived, but "Yours again", "You've won" and the rejection never did. Only the server's log says so. Bo then doesn't hear that his item is back in the draw, unless he visits the site. An outage of 71 hours lost nothing, and one of 73 lost the mail. I saw the refusals on the built program, and the outages in a scene.

**2. An owner is mailed that their claim was rejected after being mailed that it was upheld.**
- Input: Bo claims cap No. 1. The relay is down, and Sue rejects the claim by mistake. A minute later she reopens it and returns the cap to him, and the relay comes back.
- Right answer: the last that Bo hears is that the cap is his. NOTES.md offers reopening to mend a rejection, and a return is final.
- What it did: Bo got "Yours again: Cap. Ask the steward for No. 1." Up to a minute later he got "The steward didn't accept your claim on No. 1, Cap." Both have the same subject, and neither text says when she decided. That happened in all six runs of the built program. His claim stays upheld, so only the mail is wrong.

### Gaps for the owner to decide

README.md or NOTES.md allows each of these. I tried them, and each could hurt a member.

- **An item can be won before anyone has had its notice.** With the relay down from 1 March, the desk said "1 item is ready to be drawn" on the 15th, with no warning, and Ann won it. Two days later Bo was mailed to claim it before 15 March, and his claim was refused. Should a draw wait, or warn, while its notice is unsent?
- **A steward can reject the owner's claim and then win the item.** Ann entered for a cap, was made a steward, rejected Bo's true claim, was made a member again, and won it. It takes a second steward to demote her.
- **A last call tells a claimant that their item is "Going into the draw".** Bo's claim on it was open, and the mail doesn't say that a claim still holds an item. This is the open question in NOTES.md. One such sentence in every copy would give nothing away.
- **A last call can arrive after its day,** if the draw hasn't been run. On 17 March Bo was mailed that "The next draw has been announced for 16 March".
- **One false claim holds an item over,** if it's still open at the draw.
- **A former steward can claim with the exact detail that she read.** The desk marked her claim, and that's the only protection.

### What I tried

- The built program, with a local relay: twelve claims and two presses of the draw at once, then a kill and a restart; a visitor and a member on the steward's routes, with right and wrong guesses at a detail; a time zone 14 hours ahead; no mail settings; and an ADMIN_EMAIL that's a member's.
- Titles with control characters, emoji, HTML and a lone dot, and addresses with accents, capitals and punctuation. Each was mailed. With half of the club's addresses being refused, the rest still got their mail at once.
- 2,000 items, 40 members, 12,000 entries and 40 of the longest claims on one item. The chart, the claims, a notice and an announcement each took under 0.03 s.
- Scenes: dates from the year 0 to 9999, a desk left open overnight, a rival's claim during the confirming of a return, two stewards who demote each other or move the day together, a lost reply, and bad addresses of pages. I looked at the chart and the results at 1280 pixels, and the desk at 390.

I didn't try a backup, a release build, a relay with TLS, or data from an earlier release.

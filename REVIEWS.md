# Reviews

## 8 January 2027, at 3791549

I found two bugs, both in the mail about a win or a decision. I found none in the draw, the claims, the secrets or the last call.

### Bugs

**1. The mail about a win or a decision is lost after one refusal, or a long outage.**
- Input: Ann claims a cap. For two seconds the relay answers each recipient with `550 Sending limit exceeded, try later`, or `552 5.2.2 Mailbox full`. In that time Sue gives notice and returns the cap to Ann. Or else the relay is down for five days, as Sue runs a draw that Ann wins, rejects Bo's claim and announces a day.
- Right answer: Ann and Bo get their news once the relay takes mail. NOTES.md says "A member is mailed when they win, and when their claim is decided", and neither it nor README.md gives an exception.
- What it did: the notice and the last call arrived, but "Yours again", "You've won" and the rejection never did. Only the server's log says so. Bo then doesn't hear that his item is back in the draw, unless he visits the site. An outage of 71 hours lost nothing, and one of 73 lost the mail. I saw the refusals on the built program, and the outages in a scene.

**2. An owner is mailed that their claim was rejected after being mailed that it was upheld.**
- Input: Bo claims cap No. 1. The relay is down, and Sue rejects the claim by mistake. A minute later she reopens it and returns the cap to him, and the relay comes back.
- Right answer: the last that Bo hears is that the cap is his. NOTES.md offers reopening to mend a rejection, and a return is final.
- What it did: Bo got "Yours again: Cap. Ask the steward for No. 1." Up to a minute later he got "The steward didn't accept your claim on No. 1, Cap." Both have the same subject, and neither text says when she decided. That happened in all six runs of the built program. His claim stays upheld, so only the mail is wrong.

### Gaps for the owner to decide

README.md or NOTES.md allows each of these. I tried them, and each could hurt a member.

- **An item can be won before anyone has had its notice.** With the relay down from 1 March, the desk said "1 item is ready to be drawn" on the 15th, with no warning, and Ann won it. Two days later Bo was mailed to claim it before 15 March, and his claim was refused. Should a draw wait, or warn, while its notice is unsent?
- **A steward can reject the owner's claim and then win the item.** Ann entered for a cap, was made a steward, rejected Bo's true claim, was made a member again, and won it. It takes a second steward to demote her.
- **A last call tells a claimant that their item is "Going into the draw".** Bo's claim on it was open, and the mail doesn't say that a claim still holds an item. This is the open question in NOTES.md. One such sentence in every copy would give nothing away.
- **A last call can arrive after its day,** if the draw hasn't been run. On 17 March Bo was mailed that "The next draw has been announced for 16 March".
- **One false claim holds an item over,** if it's still open at the draw.
- **A former steward can claim with the exact detail that she read.** The desk marked her claim, and that's the only protection.

### What I tried

- The built program, with a local relay: twelve claims and two presses of the draw at once, then a kill and a restart; a visitor and a member on the steward's routes, with right and wrong guesses at a detail; a time zone 14 hours ahead; no mail settings; and an ADMIN_EMAIL that's a member's.
- Titles with control characters, emoji, HTML and a lone dot, and addresses with accents, capitals and punctuation. Each was mailed. With half of the club's addresses being refused, the rest still got their mail at once.
- 2,000 items, 40 members, 12,000 entries and 40 of the longest claims on one item. The chart, the claims, a notice and an announcement each took under 0.03 s.
- Scenes: dates from the year 0 to 9999, a desk left open overnight, a rival's claim during the confirming of a return, two stewards who demote each other or move the day together, a lost reply, and bad addresses of pages. I looked at the chart and the results at 1280 pixels, and the desk at 390.

I didn't try a backup, a release build, a relay with TLS, or data from an earlier release.

## 8 January 2027, again, at df02254

I looked where the review above didn't, and found three small bugs. None loses data, gives away a secret or changes a draw. The code hasn't changed since that review, so its two bugs are still open, and they matter more than these.

### Bugs

**1. Searching People by the role that it shows gives the wrong people.**
- Input: Ann is a member, Bo is disabled, and Di has been invited. The Role column says "Member", "Disabled" and "Invited". Sue searches for each of those words.
- Right answer: Ann, then Bo, then Di, since the search covers that column. NOTES.md says that someone who is invited is only a member once they accept.
- What it did: "Disabled" and "Invited" each gave "No results", and "Member" gave all three. So a steward who looks for unanswered invitations is told that there are none. I saw it in Chromium on the built program.

**2. The chart's search doesn't find an item by its number as that's printed.**
- Input: the notice's mail lists "No. 3: Bag", and the bag's line on the chart says "No. 3 · Dock". Someone types `No. 3` in "Lost something?".
- Right answer: the bag. That's how the chart and the mails name it.
- What it did: "No results", as if the bag had left the cupboard. `3` and `Bag` both find it. I saw it in Chromium on the built program.

**3. An earlier release can start on a folder that this one has opened, though README.md says that it won't.**
- Input: start this release, list an item and stop it. Then start a build of 647a46a, from before last calls, on the same folder.
- Right answer: it refuses to start, as "Putting it online" says.
- What it did: it started, and saved another item. Nothing was lost on upgrading again, and it did refuse once a day had been announced. So it may be the sentence that's wrong.

### Gaps for the owner to decide

- **Enabling a disabled steward makes her a steward again, with no warning.** Her row under People just says "Disabled", like a member's, and has no button to demote her. After one press of "Enable", Cy signed in and read a hidden detail. "Make steward" asks first. Should this too, or should the row show her role?
- **Changing TZ changes the day of a past draw.** One that was run on 9 January in Pacific/Auckland was shown as 8 January after a restart in UTC, and an item's 96 days unclaimed became 95. NOTES.md says that days are the server's. But a club that sets TZ late could see a win dated only 13 days after its notice.

### What I tried

- A release build, on data that builds of 2dab8e5 and 647a46a had saved, with mail unsent, a disabled steward and an open invitation. The results were the same, the sessions and the invitation still worked, and the mail went.
- A relay with STARTTLS and a login, whose password had `@` and `:` in it, and one whose certificate wasn't trusted. The settings for a proxy, a misspelled TZ, a bad SITE_URL or MAIL_FROM, and DATA_THERE with no data.
- A journal that was cut short or missing, and a second server on the same folder, each of which was refused. A folder reached through a link worked.
- Leaks outside the queries: a member's live updates while someone else claims, the screens that the server draws, the log, a request from another site, Back after signing out or being demoted, and signing in as someone else over a half-typed claim. The desk's document is gzipped, but had the same length for a right guess as for a wrong one, whether that was in a claim or a name.
- A draw of 2,000 items, with 300 members and 30,300 entries, in a copy whose wait was cut to 0 days. It took 0.1 s, every turn was fair, and all 2,000 wins were mailed.
- In Chromium or in scenes: markup in names and titles, a browser in another time zone, and an invitation that's accepted, expired or sent to a member. Also two stewards editing one listing, and a claim that's sent offline, twice or after the session has ended. I looked at the chart at 390 pixels and in dark mode, and at a result with 300 dots.

I couldn't try a backup or the Dockerfile, since `stet deploy docker` needs a tool that this copy of Stet lacks. For want of another, `stet release --verify` passed its proofs and 183 tests, but didn't verify the build.

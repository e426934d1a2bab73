# Notes

## Open questions
There are none.

## Rules that must always hold
Who may see and do what:
- A visitor can only sign in, reset a password or ask to join. Someone who has asked sees nothing of the club until a steward lets them in.
- A member sees the items, who has entered for each, and the results. They enter, claim and withdraw only for themselves.
- Only a steward lists or changes an item, gives notice, decides a claim, announces or runs the draw, begins a season or manages people.
- Only a steward sees an item's hidden detail.
- Only a steward and the claimant see a claim.
- Only a steward sees another person's email address.
- No notice or last call gives away a hidden detail, a claim or anyone else's address.

The draw and the claims:
- An item with an open claim is never drawn, even if the claim arrived a moment earlier. Nor does it leave the cupboard in any other way until every claim on it is settled.
- Making, rejecting or withdrawing a claim leaves every entry as it was.
- Once a claim is made, its words never change, and its claimant never changes that item's hidden detail.
- An upheld claim's item is returned, to that claimant alone.
- Nobody can redraw a result. What became of an item is never changed or removed, and nor is its description or its day of notice.
- No item is drawn before the 14th day after a notice that gave its present title and kind.
- A notice is never backdated, except in the sample.
- The desk never offers a draw without a warning while a notice's mail is unsent to someone who should get it.
- A draw gives every free item whose wait is over, and that has an entrant, to one of its entrants.
- Nobody wins in a draw that's run while they're a steward.
- Nobody who has won this season beats an entrant who hasn't.
- The results say what really happened: the season, the entrants, who had won before, and what was drawn or held over.
- Nobody decides or reopens their own claim.

The mail about a win or a decision:
- Unless a member is disabled, the news of their win, and of the last decision on their claim, is never given up while it's true.
- No rejection is sent after its claim has been reopened, unless that's the mail of a later rejection. One that the relay is already taking may still arrive.

The last call, which is the mail about an announced draw:
- Nobody gets one unless a steward has announced the day that it gives.
- It never lists an item that, as things stood, would still be waiting on that day.
- It lists a claimed item like any other, in every copy, even a steward's or the claimant's.
- Announcing a day changes no item's notice, and no entry.

## Other rules
- Other members aren't shown a hold. To them the item looks like any other, and they can enter for it, so a false claim can't scare rivals off. They can only work out that there was a claim once a draw has held the item over, or it has been returned. They're never told whose it was.
- The favor is strict. If any of an item's entrants has won nothing, one of those gets it. Otherwise all of its entrants are in the hat. A win earlier in the same draw counts.
- Wins count by season, and the steward says when a new one begins. Getting your own property back isn't a win.
- Anyone may change the name that others see, and people may share one. Results show the current name. Long names and addresses wrap, on a phone too.
- A steward sees a person's email address under People, beside their name on each claim and in the hand-over list, and as she confirms a return. That includes someone who has been disabled. The sample's members have no address.
- A steward can't enter or claim, since she knows the hidden details and runs the draw. A member who becomes one keeps the answers they'd given, and may withdraw them. Beyond the rules here, stewards are trusted.
- A former steward may claim. The desk marks each claim by anyone who is or has been a steward, whenever it was made, with "Has been a steward, and may have seen the detail". Only stewards see the mark.
- A steward who is disabled keeps her role, and her row under People says "Disabled steward". She can be made a member while she stays disabled. Enabling her asks first, with the warning that making a steward gives, and enabling anyone else asks nothing.
- Someone who is invited is a member once they accept. Inviting them again before that sends a new link, and keeps any role that they've been given.
- An item's days unclaimed run from the day it was found until it leaves the cupboard, and don't stop while it's on hold.
- The chart's search finds an item by its title, its place or its number, with or without "No.", in capitals or not. The search under People finds someone by the role that their row shows.
- Items are numbered from 1, and a number is never used again. Days are those of the server's time zone.
- A listing is refused whole, with the reason beside the field, if its found day hasn't come or is before 1 January 2000, or if its title or place has a line break or any other control character, such as a tab. Invisible marks that join emoji or set a text's direction are allowed, and a hidden detail may have several lines. The same goes for a correction, but not for a field that it leaves alone. An item that an earlier release saved stays as it is, and can be drawn.
- A member has at most one entry for an item, and may withdraw it until the item is drawn.
- The entries of a steward, or of someone who has been disabled, don't count: they have no dot and can't win. The entries are kept, and count again once that person is an ordinary member. A steward sees hers as "Not counted", and may withdraw them. Past results stay as they were.
- A member can't enter for an item while their claim on it is open. An entry that they already had stays.
- Several members may claim one item. Each has one claim on it, even if that's withdrawn or rejected, so nobody can guess their way to an item.
- A member may withdraw an open claim, after a warning that they can't claim again. They may still enter afterward.
- Returning an item to one claimant rejects the others. A steward can reopen a rejected or withdrawn claim while the item is still in the cupboard.
- A steward doesn't decide or reopen any claim on an item while her own claim on it is open.
- The steward can correct a listing, or take an item off the chart for good, while it's in the cupboard. She's warned before she takes off one whose wait isn't over. If she has a claim on it, in any state, an edit that changes the hidden detail is refused whole, and another steward has to make it. She may still correct the rest.
- A steward gives notice of every item in the cupboard that has none, all at once, after she's shown how many people will be mailed. It's refused if there are no such items, if the site's mail isn't set up, or if the list has changed since she saw it. A corrected title, kind, place or day found changes the list. A claim, an entry or a new member doesn't.
- A notice is mailed to each member and steward alone, leaving out anyone who is disabled, is waiting to be let in or hasn't accepted their invitation. Someone who joins later doesn't get it, and nor does someone who is disabled before their mail has gone.
- The mail gives each item's number, title, place and day found as they were at the notice, the first day that they can be drawn, and a link to the chart. A claimed item is listed like any other. A mail that can't be sent is tried until it goes.
- While any notice's mail is unsent, for whatever reason, the desk's draw lists each address that's still to be mailed, with the day of its earliest unsent notice. It leaves out anyone who is disabled, and only stewards see it. The question before a draw warns of it too, and the steward may back out or go on. If her question had no warning and one is due by the time that she answers, nothing is drawn, and she can press again.
- An item can be drawn from the start of the 14th day after its notice. Until then a draw leaves it and its entries alone, and doesn't report it as held over, even if it's claimed. Entering, claiming and returning never wait.
- If every free item with an entrant is waiting, a draw is refused with the day that the first of them will be ready. If none of them has a notice, it says that they need one.
- Changing an item's title or kind in any way ends its notice, even if it's changed back or its wait was over. The steward is warned first, and may back out. Its entries and claims stay. Other corrections keep the notice.
- Until an item's wait is over, the chart and its page say "No notice yet", or "Can be drawn from" and the day. The desk's draw lists it as waiting, even if it's on hold or has no entrants.
- The results give each won item's day of notice. An item that was listed before there were notices has none until it's given one, and a win from then shows none.
- Items are drawn most wanted first, and then by number, so entering for something that few want doesn't cost a chance of something that many do.
- An item that's on hold, or has no entrants, stays for the next draw with its entries. A season may have several draws. One that would give out nothing is refused.
- A claim that arrives after its item has been drawn is refused.
- The sample can only be loaded before anything has been listed. Each of its items has notice from the day that it was found, and nobody is mailed. Its members have no accounts, and its results are as final as any others, so try it in a data folder of its own.
- The steward may announce a day for the next draw, and change or clear it. The draw can't be run before that day, and never runs by itself. The day shortens no item's wait. Entries and claims stay open until it's run, which clears the announcement.
- Announcing a day, or moving it, mails a last call to each person who would get a notice, and the form says so beforehand. Saving the same day again, clearing it or having it refused mails nobody. Nor does a day that was announced before there were last calls.
- A last call gives the day and a link to the chart. It lists, by number, each item in the cupboard that has an entrant and whose wait will be over on that day, with its title and count of entrants, all as they were at the announcement. If there are none, it says that nothing is in the draw yet. It's no notice, and it says that the list may still change.
- A last call that can't be sent is tried until it goes, or until its day is moved or cleared, by hand or by the draw. Announcing that day again makes a new one, and doesn't bring the old one back. As with a notice, it skips anyone who has joined or been disabled since.
- If the site's mail isn't set up, the day is still announced, and nobody is mailed about it, even once mail works. The form tells the stewards so for as long as that announcement stands. That goes for `stet run` with no mail settings too, though it prints other mail. To have it print a last call, set SMTP=log.
- A new season keeps whatever is in the cupboard, with its entries, claims and notices.
- A member is mailed when they win, and when their claim is decided. No mail quotes a hidden detail or a claim.
- That mail is tried until it goes, through any refusal, outage or restart, and holds up nobody else's. A disabled member is mailed too, but theirs is given up if the relay refuses their address or the mail as bad. What an earlier release gave up on in its last 30 days is sent after the upgrade.
- What's been won or returned shows on its keeper's card until the steward ticks it off. It stays on her list for a day after that.

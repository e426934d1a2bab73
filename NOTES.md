# Notes

## Open questions
There are none.

## Rules that must always hold
Who may see and do what:
- A visitor can only sign in, reset a password or ask to join. Someone who has asked sees nothing of the club until a steward lets them in.
- A member sees the items, who has entered for each, and the results. They enter, claim and withdraw only for themselves.
- Only a steward lists or changes an item, gives notice, decides a claim, announces or runs the draw, begins a season or manages people. Nobody decides or reopens their own claim.
- Only a steward sees an item's hidden detail, or another person's email address. Only a steward and the claimant see a claim.
- No mail quotes a hidden detail or a claim, or gives away anyone else's claim or address. So every copy of a notice or a last call lists a claimed item like any other, even a steward's or the claimant's.

Claims:
- An item with an open claim is never drawn, even if the claim arrived a moment earlier. Nor does it leave the cupboard in any other way until every claim on it is settled.
- Making, rejecting or withdrawing a claim leaves every entry as it was.
- Once a claim is made, its words never change, and its claimant never changes that item's hidden detail.
- An upheld claim's item is returned, to that claimant alone.

Notice and the draw:
- No item is drawn before the 14th day after a notice that gave its present title and kind. A notice is never backdated, except in the sample.
- The desk never offers a draw without a warning while a notice's mail is unsent to someone who should get it.
- A draw gives every free item whose wait is over, and that has an entrant, to one of its entrants.
- Nobody wins in a draw that's run while they're a steward, and nobody who has won this season beats an entrant who hasn't.
- The results say what really happened: the season, the entrants, who had won before, and what was drawn or held over.
- Nobody can redraw a result. What became of an item is never changed or removed, and nor is its description or its day of notice.

Last calls and news:
- Nobody gets a last call unless a steward has announced the day that it gives. It never lists an item that, as things stood, would still be waiting on that day.
- Announcing a day changes no item's notice, and no entry.
- Unless a member is disabled, the news of their win, and of the last decision on their claim, is never given up while it's true.
- No rejection is sent after its claim has been reopened, unless it's the news of a later rejection, or the relay is already taking it.

## Other rules
People:
- Anyone may change the name that others see, and people may share one. Results show the current name. Long names and addresses wrap, on a phone too.
- A steward sees a person's address, even if they're disabled, under People, beside each claim and parcel, and as she confirms a return. The sample's members have none.
- Someone who is invited is a member once they accept. Inviting them again before that sends a new link, and keeps any role that they've been given.
- A steward who is disabled keeps her role, is shown as "Disabled steward", and can be made a member meanwhile. Making or enabling a steward asks first.
- A steward can't enter or claim, though she may withdraw the answers that she gave as a member. She decides or reopens no claim on an item while her own claim on it is open.
- The entries of a steward, or of someone who is disabled, have no dot and can't win. They count again once that person is an ordinary member. A steward sees hers as "Not counted".
- The desk marks each claim by anyone who is or has been a steward, whenever it was made. Only stewards see the mark.
- The search under People finds someone by the role that their row shows.

Items:
- Items are numbered from 1, and a number is never used again. The chart's search finds one by its title, its place or its number, with or without "No.", in capitals or not.
- An item's days unclaimed run from the day it was found until it leaves the cupboard, even while it's on hold.
- A listing is refused whole, with the reason beside the field, if its found day hasn't come or is before 2000, or if its title or place has a line break or another control character. Invisible marks that join emoji or set a text's direction are allowed, and a hidden detail may have several lines. A correction is only judged by the fields that it changes.
- The steward can correct a listing, or take an item off the chart for good, while it's in the cupboard. She's warned before she takes off one whose wait isn't over.
- If she has a claim on an item, in any state, an edit that changes its hidden detail is refused whole. She may still correct the rest.
- What's been won or returned shows on its keeper's card until the steward ticks it off. It stays on her list for a day after that.
- The sample can only be loaded before anything has been listed. Each of its items has notice from the day that it was found, nobody is mailed, and its members have no accounts.

Entries and claims:
- Members may enter, claim and withdraw for as long as an item is in the cupboard, even while it waits. Each has at most one entry for it.
- Several members may claim one item. Each has one claim on it, even if that's withdrawn or rejected, so nobody can guess their way to an item.
- A member can't enter while their own claim on the item is open. They may withdraw that claim, after a warning that they can't claim again.
- Other members aren't shown a hold, and can enter for the item, so a false claim can't scare rivals off. They can only work out that there was a claim once a draw has held the item over, or it has been returned.
- Returning an item to one claimant rejects the others, and needn't wait for notice. A steward can reopen a rejected or withdrawn claim while the item is in the cupboard.

Notice:
- A steward gives notice of every item in the cupboard that has none, all at once, after she's shown how many people will be mailed. It's refused if there are no such items, or if the list, or a title, kind, place or day found on it, has changed since she saw it.
- Any change to an item's title or kind ends its notice, even if it's changed back or its wait was over. The steward is warned first, and may back out.
- Until an item's wait is over, the chart and its page say "No notice yet", or "Can be drawn from" and the day. The desk's draw lists it as waiting, even if it's on hold or has no entrants, and a draw doesn't report it as held over.
- The results give each won item's day of notice, if it had one.

The draw:
- Items are drawn most wanted first, and then by number, so entering for something that few want doesn't cost a chance of something that many do.
- If all of an item's entrants have won this season, they're all in the hat. The steward says when a new season begins, and it keeps whatever is in the cupboard. Getting your own property back isn't a win.
- An item that isn't drawn stays for the next draw with its entries. A season may have several draws.
- A draw that would give out nothing is refused. If the free items with entrants are all waiting, the refusal gives the day that the first will be ready, or says that they need notice.
- The steward may announce a day for the draw, and move or clear it. The draw never runs by itself, and running it clears the announcement.
- While a notice's mail is unsent, the desk's draw lists each address that's still to be mailed, with the day of its earliest unsent notice. The question before a draw warns of it too, and the steward may go on. If her question had no warning and one is due by the time that she answers, nothing is drawn, and she can press again.

Mail:
- A notice or a last call goes to each member and steward alone. It skips anyone who joins later, or who is disabled, is waiting to be let in or hasn't accepted their invitation, either then or when their copy is tried. News goes to a winner, and to a claimant whose claim is decided, even if they're disabled. One member's news holds up nobody else's.
- Each mail is tried until it goes, through any refusal, outage or restart, unless it's dropped. A last call is dropped once its day is moved or cleared, even if that day is announced again. A disabled member's news is dropped if the relay refuses the address or the mail as bad.
- A notice gives each item's number, title, place and day found as they were at the notice, the first day that they can be drawn, and a link to the chart.
- Only a new or moved day mails a last call, and the form says so beforehand. It gives the day, a link to the chart, and each listed item's number, title and count of entrants as they were at the announcement. It says that the list may still change, and says so if nothing is in the draw yet.
- A day that's announced while the site's mail isn't set up is never mailed, and the form says so for as long as it stands. That goes for `stet run` with no mail settings too. To have that print a last call, set SMTP=log.

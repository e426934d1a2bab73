# The Unclaimed Property Draw

A members' lottery for a rowing club's unclaimed belongings, set like a newspaper's results chart. The steward lists what's in the cupboard, and keeps back one detail of each item. She mails the club a notice of them, and owners then have 14 days before a draw. Members answer "I'd like it" or "That's mine". A claim holds its item out of the draw until she has compared the descriptions. The draw gives the rest to random entrants, favoring those who have won nothing this season. When she announces its day, the club is mailed a last call. NOTES.md has the rules.

## What it can't prevent

- The 14 days count from the notice, and not from when its mail arrives. If the relay or the server is down, the mail goes later and owners have less time, or none. The desk's draw warns while that mail is unsent, though the steward may go on. The warning ends once the relay has taken the mail, however late, so after an outage, announce a later day for the draw. A crash just as the relay takes a mail can send it twice.
- A last call may list an item that's on hold, since leaving it out would give the claim away. One that the relay is already taking as its day is moved still arrives.
- A rejection that the relay is already taking as its claim is reopened still arrives. News that an earlier release gave up on over 30 days before the upgrade is lost, and what's sent then may repeat a rejection that still stands.
- One false claim can still hold an item over, if it's open when the draw is run. Its claimant can't make another on that item.
- A former steward can claim with a detail that she read, so the desk marks her claims. The first release kept no record of stewards, so anyone who stepped down before the upgrade from it isn't marked.
- Stewards are otherwise trusted. One who is made a member again has her entries back, even for an item whose claims she decided.

## Starting it

    ADMIN_EMAIL=sue@example.com ADMIN_PASSWORD=choose-a-password stet run

Open http://127.0.0.1:8080 and sign in with those, as the steward. To try a draw without waiting, her Desk offers a sample cupboard, whose results stay for good, so keep it off the real site. To be a member, create an account in another browser, with the code that the server prints, and have the steward let it in under People. A steward can make others, and any steward can demote or disable another.

`stet test` runs the tests, which need Node 22.15 or later and Chromium, and `stet prove` the proofs.

## What's proved, and what's tested

The proofs are about what the server saves and replies. What the page shows is only tested, and so is who gets each mail and what it says. So a notice counts as given once it's saved, whether or not its mail arrives. The proofs take Stet's store and sign-in on trust, and say nothing of a call that panics.

An *entrant* is someone who has entered, and is neither marked as having left nor on the list of stewards. It's only tested that disabling an account marks it as having left, and that an upgrade lists those who were stewards already. An item is *ready* if it's in the cupboard, has an entrant and no open claim, and had its notice at least 14 days before the draw.

**Proved of every change that the server can save,** and checked again as each is saved:
- An item with an open claim is never drawn or taken off the chart, and a return leaves no claim open. No item is ever deleted.
- No item is given a title or place with a line break or another control character, or a found day before 2000. Which characters those are is only tested, and so is that a correction isn't refused for a field that it leaves alone.
- A draw gives every ready item to one of its entrants. An item is only won in a draw whose record lists it, and never before the 14th day after its notice. These go by the day that the draw records.
- An item only gets its day of notice from a new notice that lists it as it then is. A notice never changes. A new title or kind ends an item's notice, and nothing else ends or moves it.
- No signed-in caller, even a steward, takes a notice off the list of unsent ones.
- A claim's count of reopenings goes up by one each time that it's reopened, and never changes otherwise.
- No change to a claim, such as rejecting it, adds, removes or alters an entry.
- Once a claim is made, its words never change and it's never deleted, so a member has one claim on an item. An upheld claim's item is returned.
- Someone who has a claim on an item, in any state, never changes its hidden detail.
- A claim's description is stored as private to its claimant, and a hidden detail as private to the stewards.
- Once an item has been won, returned or removed, its result, listing, day of notice, entries and claims never change. Nor does the record of a draw, and a past season never comes back.
- Only a steward lists items, gives notice, decides or reopens claims, records results, or changes the season or the draw's day. She never decides or reopens her own claim.
- A last call is saved exactly when a steward announces a new day. It has that day, lists no item whose wait wouldn't be over by then, and never changes. A change of day alters no notice and no entry.
- Whoever comes off the list of stewards is remembered as a former one for good, and nobody else is.
- People enter, claim and withdraw only for themselves, and nobody enters or claims while they're a steward or are waiting to be let in.

The one exception is the sample, which a steward can load into an unused cupboard. It brings its invented members' entries and claims, and its items have notice from the day that each was found. Listing a real item gives it no notice. Data that an earlier release saved isn't covered, but the server won't start if that has a secret stored under the wrong person, or an upheld claim with no return.

**Proved of giving notice:** it's refused unless a steward asks and some item in the cupboard has none. Just those items get it, dated today in the server's time zone, and its record has just their public listings. It's only tested that it's refused when the list has changed, or the mail settings are missing.

**Proved of the desk's warning:** only a steward gets it, and it names just the people who are on the list of unsent notices and haven't left. It's only tested that this list follows the mail, and that each day shown is the earliest.

**Proved of announcing a day:** it changes nothing but the day and the record of last calls. A last call lists, in order of number, just the items in the cupboard that have an entrant and whose wait will be over on that day, each with its real title and count of entrants. That list is the same whatever the claims and hidden details are. Before each try at mailing it, the server finds that its day is still the announced one. It's only tested that the day saved is the one that the steward chose, that a day is refused just when it has passed or her form is out of date, and that going back to a day doesn't revive an earlier mail.

**Proved of a rejection's mail:** before each try, the server checks that it still stands. That this check drops just the rejections whose claims have been reopened since is only tested.

**Proved of the draw:**
- It's accepted exactly when a steward asks for the next one, not before any announced day, and some item is ready. While a notice is listed as unsent to anyone who hasn't left, her request also has to say that she was warned. It touches no other item's result, and its day is today in the server's time zone. Working out that day from the zone is only tested, and so is the day that a refusal names.
- It reports an item as held over only if its wait is over.
- Nobody on the list of stewards wins.
- Nobody who has won this season, even earlier in the same draw, beats an entrant who hasn't. So someone who ends a draw with no win hasn't lost in it to a past winner, or to the same person twice.
- Each win records the real season, each real entrant once, and which of them had won by then. The draw's record has its real season, time and steward, and just the items that it drew and held over.

**Proved of a member's answers:** entering, claiming and withdrawing are accepted exactly when NOTES.md allows them, and then take effect. A claim is saved in the words that were sent. Entering or withdrawing an entry touches no other entry, and making or withdrawing a claim no other claim. When the steward rejects a claim, every other claim stays as it was. It's only tested that her valid listings and decisions are accepted, and that a listing and its hidden detail are saved as she typed them.

**Proved of the secrets,** in src/privacy.stet: anyone but a steward gets the same reply, or the same refusal, whatever the hidden details and other people's claims are, and whoever is a former steward. That covers reading about the club, entering, claiming and withdrawing. It doesn't cover:
- The refusal that a member gets for trying a steward's change, such as deciding a claim.
- Signing in, managing accounts, or a route that's added later, since the proof lists its routes by hand.
- What the steward's own changes make public, such as that an item was held over or returned.

The compiler also checks that only `access.unseal` opens a secret, and that the code which mails a notice, a last call, a win or a decision never opens one. And it checks that the server's gzip is off for queries and mutations, since a compressed reply's length could confirm a guess.

**Not proved, but checked as each change is saved,** whatever code made it:
- The list of stewards follows each change of role, and no winner's account is a steward's.
- A notice's or a draw's day is within a day of the date in UTC.
- A returned item has exactly one upheld claim.
- A draw's turns are fair, and its records true.

**Only tested:**
- No route tells an outsider a hidden detail, a claim's words or its claimant, even after a rejection or a draw, whom an item went back to, or anyone's email address. src/access.tests plays each scene twice with a different secret, and compares every route's replies.
- The routes, the chart, the waits, the last calls, the desk's claims and the results agree with a plain model of the club, in src/model.tests. So do changes to an account, in src/people.tests.
- The mail of a notice or a last call goes to the right people, one each, even after an outage or a restart, and reads the same whether or not an item is claimed. If the mail settings are missing, the steward is told that a last call went to nobody.
- A winner, and a claimant whose claim is decided, get their own news once, through any refusal, outage or restart, and one refused address holds up no other. A rejection is dropped if its claim is reopened first. src/news_model.tests compares that mail with a plain model.
- Only a steward lets someone in or changes a role. She doesn't decide a rival's claim while her own is open.
- The steward is warned before she draws while a notice's mail is unsent, ends a notice, takes off an item that's still waiting, or makes or enables a steward.
- Each table's search finds a row by what its cells call it, in src/search.tests.
- The desk marks the right claims, and shows the right address beside each name.
- Data that the first release saved still opens, and comes under today's rules, and a day that was announced before there were last calls mails nobody. Mail that an earlier release left unsent is warned of, sent or dropped by today's rules, and an item that it saved with nonsense can be corrected and drawn. Those are in src/upgrade.tests.
- Equal chances, the order of a draw's turns, a claim, a promotion or a new title racing the draw, crashes, lost replies, outdated screens, what visitors and newcomers can see, dates, mail, and all that the page shows.

Nothing checks what the timing of a reply gives away, or what else its length does to someone who is watching the network.

## Reading the code

- src/state.stet has the data, src/rules.stet how it may change, and src/access.stet who may see and do what.
- src/lottery.stet picks the winners, and src/draws.stet saves them. src/fair_notice.stet gives notice, and src/notice_mail.stet mails it and keeps the list of what's unsent. src/seasons.stet announces a day, and src/last_call.stet mails that. Both mails go through src/club_mail.stet. src/news.stet has the news of a win or a decision. Most other files in src/ export one feature to the page, with its tests beside it.
- src/terms.stet defines the words that the claims use, straight from the rows. src/proofs/ has the lemmas.
- site/src/ is the page, which starts in app.stet. marks.stet draws the dots and the bars.

The page uses Stet's look, data table, dialog, tabs, toasts, tooltips, relative time and icons. It leaves out uploads, since a photo could give away the hidden detail, and menus, since no row has more than three buttons. A masthead takes the place of the look's `shell`.

## Putting it online
Stet's pages are experimental, and `stet doc KNOWN.pages` lists their known bugs.

For a hosting service, run `stet release --verify --target x86_64-linux-gnu` and then `stet deploy docker`, which adds a Dockerfile and out/backup. Ship everything in out/, and give it these settings. `stet doc DEPLOY BACKUPS` has the rest.
- HOST=0.0.0.0 serves other machines, and PORT is 8080 by default. HOSTS lists the names that people call it by, separated by commas, such as notes.example.com or a router's nas.lan or nas.fritz.box. The server refuses any other, apart from an address or a local name such as localhost.
- STET_BEHIND_PROXY=https says that a proxy in front of it handles TLS. With no proxy, as on a local network, set it to `none`. Passwords and cookies then travel unencrypted. Don't let a proxy compress the server's replies, or their lengths could confirm a guess at a hidden detail.
- DATA is the folder that it saves in, which has to be on a disk that lasts. After the first start, set DATA_THERE=1, so that it won't start empty if that disk is missing. Back it up with `out/backup --from FOLDER --to NEW_FOLDER`, and never with cp. Do that before an upgrade too: an earlier release won't start on a folder once this one has saved something that it doesn't know. Items from a release without notices have none, so nothing can be drawn until 14 days after a steward gives one.
- ADMIN_EMAIL and ADMIN_PASSWORD add the first steward. Use an address that's hers, since its mail can reset the password. If no steward can sign in, a new address adds another.
- TZ is the club's time zone, such as Europe/London, which says when each day begins.
- SMTP is the mail relay's HOST:PORT, and SMTP_LOGIN is user:password@HOST if it needs a login. MAIL_FROM is the sender's address, and SITE_URL is where a mail's links lead. Without them, no notice can be given, so no real item can be drawn, and announcing a day mails nobody. The mail of a notice, a win or a decision is tried until the relay takes it, and so is a last call while its day stands. So if the desk's draw or the log shows that an address is always refused, disable that account.

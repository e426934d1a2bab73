# The Unclaimed Property Draw

This web app helps a rowing club to clear its cupboard of lost property. Owners get the first chance to claim their things, and the rest go to members in a lottery.

The steward lists each item, and keeps back one detail of it. She mails the club a *notice* of the items, which gives owners 14 days. Members answer an item with "I'd like it" or "That's mine". A claim holds its item out of the draw until she has compared it with the detail. The draw then gives each free item to a random entrant, favoring those who have won nothing this season. NOTES.md has the rules in full.

## From listing an item to handing it over

Start the server on an empty data folder. With no mail settings, it prints each mail instead of sending it.

    DATA=tmp/trial ADMIN_EMAIL=sue@example.com ADMIN_PASSWORD=choose-a-password stet run

Open http://127.0.0.1:8080 and sign in with that address and password. You are now Sue, the steward.

1. **Load the sample.** Open Desk, press "Load the sample" and confirm. Most of its twelve invented items have had their 14 days already, so you can draw today. Its results are final, so never load it on the club's real site.
2. **Add a member.** In a private window, press "Create an account" and join as Ann, at ann@example.com, with the code that the server prints. As Sue, press "Let in" under People.
3. **List an item.** On the desk, open "List an item". Describe a "Blue cap" that was found on the "Slipway", with the hidden detail "KM is inked inside", choose its kind, and press "List it". It becomes No. 13.
4. **Give notice.** Open "Notice", press "Give notice" and confirm. The server prints a mail for each of you, which lists the cap and the first day that it can be drawn.
5. **Answer.** As Ann, press "That's mine" beside the cap on the chart, and send a description. Then press "I'd like it" beside the rubber boots, which nobody else wants.
6. **Decide the claim.** As Sue, open "Claims" on the desk, which sets Ann's words beside the hidden detail. Press "Return it" and confirm. Had you rejected the claim, the cap would be drawn once its 14 days were over.
7. **Run the draw.** Open "The draw", which says that 9 items are ready. Press "Run the draw" and confirm. Ann wins the boots. The flask and the sunglasses are held over, since the sample has open claims on them.
8. **Hand things over.** Ann is mailed the *news* of her cap and her boots, and both are under "Your card". As Sue, open "Hand over" on the desk, and tick "Collected" beside each.

Under "Calendar", the steward can also begin a new season, or announce the day of the next draw, which mails the club a *last call*.

## What is proved, and what is only tested

`stet prove` checks the proofs. `stet test` runs the tests, which need Node 22.15 or later and Chromium.

The proofs are about what the server saves and replies. They take Stet's store and sign-in on trust, and say nothing of a call that panics, or of data that an earlier release saved. The sample is an exception to some of them, since it brings its members' answers and backdated notices.

### Proved

An *entrant* has entered for an item, and is neither marked as having left nor on the list of stewards. An item is *ready* if it's in the cupboard, has an entrant and no open claim, and has reached the 14th day after its notice. A notice counts once it's saved, whether or not its mail arrives.

- **A claim protects its item.** An item with an open claim is never drawn or taken off the chart, and an upheld claim's item is returned. A claim is saved in the words that were sent, and is never reworded or deleted. Nothing that happens to it touches an entry, and rejecting it touches no other claim. Its claimant never changes that item's hidden detail.
- **Owners get their 14 days.** No item is won before the 14th day after its notice. Giving notice covers just the items in the cupboard that have none, and dates it today. A notice never changes. A new title or kind ends an item's notice, and nothing else does.
- **The draw is complete and fair.** It gives every ready item to one of its entrants, and touches no other item. Nobody who has won this season, even earlier in the same draw, beats an entrant who hasn't. Its record has the real season, entrants and earlier wins, and just the items that it drew and held over.
- **The draw runs when it should.** It's accepted exactly when a steward asks for the next one, any announced day has come, and some item is ready. If a notice is listed as unsent to anyone who hasn't left, she also has to say that she was warned. The warning names just those people, and no signed-in caller can take a notice off that list.
- **A result is final.** Once an item has been won, returned or removed, its result, listing, notice, entries and claims never change. No item is deleted, no draw's record changes, and a past season never comes back.
- **People keep to their roles.** Only a steward lists items, gives notice, decides claims, records results, or changes the season or the draw's day. She never decides or reopens her own claim. Whoever comes off the list of stewards is remembered as a former one. Members enter, claim and withdraw only for themselves, and exactly when NOTES.md allows it.
- **Secrets are kept.** When anyone but a steward reads about the club, enters, claims or withdraws, the reply is the same whatever the hidden details, other people's claims and the former stewards are. The proof lists its routes by hand, and leaves out accounts and a member's tries at a steward's changes. The compiler also checks that the code which mails a notice, a last call or news never opens a secret, and that no query's or mutation's reply is compressed.
- **A last call is true.** One is saved exactly when a new day is announced. It lists just the items in the cupboard that have an entrant and whose wait will be over by then, whether or not they're claimed. Before each try at mailing it, the server finds that its day is still the announced one.
- **A listing makes sense.** No item is given a found day before 2000, or a title or place that fails the test for control characters.

### Checked as each change is saved, but not proved

The list of stewards follows each change of role, and no winner's account is a steward's. A returned item has exactly one upheld claim. Whatever code makes a notice or a draw, its day is within a day of the date in UTC, and a draw's turns are fair and truly recorded.

### Only tested

- Everything that the page shows is only tested, including its warnings and searches.
- The mail is only tested: who gets it, what it says, that it outlasts outages and restarts, and that the list of unsent notices follows it. It's proved that a check comes before each try at mailing a rejection, but only tested that this check drops just the reopened ones.
- It's only tested that disabling an account marks it as having left, that only a steward manages people, and that no member learns another's email address.
- It's only tested that a steward's valid listings, decisions and days are accepted and saved as she gave them, that an outdated screen is refused, and that she can't decide a rival's claim while her own is open.
- Equal chances, the order of a draw's turns, the day in the club's time zone, and which characters a title may have are only tested.
- Races, crashes, lost replies and upgrades from earlier releases are only tested.

Nothing checks what the timing of a reply gives away, or what else its length does to someone who is watching the network.

## Limits

- The 14 days count from the notice, and not from when its mail arrives. If the relay or the server is down, owners have less time, or none. The desk's warning ends once the relay has taken the mail, however late, so after an outage, announce a later day for the draw.
- A crash just as the relay takes a mail can send it twice. A last call or a rejection that the relay is already taking still arrives, even if its day is moved or its claim reopened.
- A last call can arrive after its day, if its mail was held up and the draw hasn't been run. It may also list an item that's on hold, since leaving that out would give the claim away.
- Changing TZ can shift the day that's shown for a past draw, and its items' days unclaimed. A win may then seem to have come only 13 days after its notice.
- One false claim can hold an item over, if it's open when the draw is run. Its claimant can't make another on that item.
- A former steward can claim with a detail that she read, so the desk marks her claims. Anyone who stepped down under the first release isn't marked, since that kept no record of stewards.
- Stewards are otherwise trusted. Any of them can demote or disable another. One who is made a member again has her entries back, even for an item whose claims she decided.
- News that an earlier release gave up on is sent after the upgrade, unless that was over 30 days before. It may repeat a rejection that still stands.

## Reading the code

- src/state.stet has the data, and lists the rules that each change has to pass. src/rules.stet defines those, and src/access.stet says who may see and do what.
- src/fair_notice.stet gives notice, and src/seasons.stet announces a day. src/draws.stet runs the draw, and src/lottery.stet picks its winners. Most other files in src/ export one feature to the page, with its tests beside it.
- src/notice_mail.stet, src/last_call.stet and src/news.stet each send one kind of mail. src/club_mail.stet has what they share, and says how they differ.
- src/upgrade.stet mends what earlier releases saved.
- src/terms.stet defines the words that the proofs use, src/privacy.stet proves that the secrets are kept, and src/proofs/ has the lemmas.
- site/src/ is the page, which starts in app.stet.

The page uses Stet's look, data table, dialog, tabs, toasts, tooltips, relative time and icons. It leaves out uploads, since a photo could give away the hidden detail, and menus, since no row has more than three buttons. A masthead takes the place of the look's `shell`.

## Putting it online

Stet's pages are experimental, and have been tried mostly in Chromium.

For a hosting service, run `stet release --verify --target x86_64-linux-gnu` and then `stet deploy docker`, which adds a Dockerfile and out/backup. Ship everything in out/, and give it these settings. Stet's full download has the rest, in its guides DEPLOY and BACKUPS.
- HOST=0.0.0.0 serves other machines, and PORT is 8080 by default. HOSTS lists the names that people call it by, separated by commas, such as notes.example.com or a router's nas.lan or nas.fritz.box. The server refuses any other, apart from an address or a local name such as localhost.
- STET_BEHIND_PROXY=https says that a proxy in front of it handles TLS. With no proxy, as on a local network, set it to `none`. Passwords and cookies then travel unencrypted. Don't let a proxy compress the server's replies, or their lengths could confirm a guess at a hidden detail.
- DATA is the folder that it saves in, which has to be on a disk that lasts. After the first start, set DATA_THERE=1, so that it won't start empty if that disk is missing. Back it up with `out/backup --from FOLDER --to NEW_FOLDER`, and never with cp. Do that before an upgrade too: an earlier release won't start on a folder once this one has saved something that it doesn't know. Items from a release without notices have none, so nothing can be drawn until 14 days after a steward gives one.
- ADMIN_EMAIL and ADMIN_PASSWORD add the first steward. Use an address that's hers, since its mail can reset the password. If no steward can sign in, a new address adds another.
- TZ is the club's time zone, such as Europe/London, which says when each day begins.
- SMTP is the mail relay's HOST:PORT, and SMTP_LOGIN is user:password@HOST if it needs a login. MAIL_FROM is the sender's address, and SITE_URL is where a mail's links lead. Without them, no notice can be given, so no real item can be drawn, and announcing a day mails nobody. The server keeps trying a mail that's refused, so if the desk's draw or the log shows that an address always is, disable that account.

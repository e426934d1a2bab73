# The Unclaimed Property Draw

A members' lottery for a rowing club's unclaimed belongings, set like a newspaper's results chart. The steward lists what's in the cupboard, and keeps back one detail of each item. Members answer "I'd like it" or "That's mine". A claim holds its item out of the draw until she has compared the descriptions. The draw gives the rest to random entrants, favoring those who have won nothing this season. NOTES.md has the rules, and the questions that SPEC.md left open.

## Starting it

    ADMIN_EMAIL=sue@example.com ADMIN_PASSWORD=choose-a-password stet run

Open http://127.0.0.1:8080 and sign in with those, as the steward. Her Desk offers a sample cupboard, whose results stay for good, so keep it off the real site. To be a member, create an account in another browser, with the code that the server prints, and have the steward let it in under People. A steward can make others, and any steward can demote or disable another.

`stet test` runs the tests, which need Node 22.15 or later, and `stet prove` the proofs.

## What's proved, and what's tested

**Proved of every change that the server can save,** taking Stet's store on trust:
- An item with an open claim is never drawn or taken off the chart.
- No change to a claim, such as rejecting it, removes or alters an entry.
- Once an item has been won, returned or removed, its result, listing, entries and claims never change. Nor does the record of a draw.
- Only a steward lists items, decides claims, records results, or changes the season or the draw's day. She never decides her own claim.
- People enter, claim and withdraw only for themselves. The exception is that a steward can load the sample's invented members into an unused cupboard.

**Proved of one function:**
- The lottery gives each item that it's handed to one of its entrants, and never to an earlier winner while another of them has won nothing. That it's handed every free item, the right entrants and the right past winners is only tested.
- `access.unseal` opens a hidden detail or a claim's description only for a steward, or for the account that it's filed under. No other code can open one. That each is filed under the right owner, and where the text goes next, are only tested.

**Checked on every change:** a winner had entered, a winner of an earlier draw this season beats nobody who is left with nothing, and a returned item has exactly one upheld claim and none open.

**Only tested:** that the chances are equal, and that no reply tells another member a hidden detail, whom an item went back to, or, before a draw, that it has been claimed. So are a claim racing the draw, crashes, lost replies, outdated screens, newcomers, dates, mail, and all that the page shows. Nothing checks what the timing of a reply gives away.

## Reading the code

- src/state.stet has the data, src/rules.stet how it may change, and src/access.stet who may see and do what.
- src/lottery.stet picks the winners, and src/draws.stet saves them. Most other files in src/ export one feature to the page, with its tests beside it.
- site/src/ is the page, which starts in app.stet. marks.stet draws the dots and the bars.

The page uses Stet's look, data table, dialog, tabs, toasts, tooltips, relative time and icons. It leaves out uploads, since a photo could give away the hidden detail, and menus, since no row has more than three buttons. A masthead takes the place of the look's `shell`.

## Putting it online
Stet's pages are experimental, and `stet doc KNOWN.pages` lists their known bugs.

For a hosting service, run `stet release --verify --target x86_64-linux-gnu` and then `stet deploy docker`, which adds a Dockerfile and out/backup. Ship everything in out/, and give it these settings. `stet doc DEPLOY BACKUPS` has the rest.
- HOST=0.0.0.0 serves other machines, and PORT is 8080 by default. HOSTS lists the names that people call it by, separated by commas, such as notes.example.com or a router's nas.lan or nas.fritz.box. The server refuses any other, apart from an address or a local name such as localhost.
- STET_BEHIND_PROXY=https says that a proxy in front of it handles TLS. With no proxy, as on a local network, set it to `none`. Passwords and cookies then travel unencrypted.
- DATA is the folder that it saves in, which has to be on a disk that lasts. After the first start, set DATA_THERE=1, so that it won't start empty if that disk is missing. Back it up with `out/backup --from FOLDER --to NEW_FOLDER`, and never with cp.
- ADMIN_EMAIL and ADMIN_PASSWORD add the first steward. Use an address that's hers, since its mail can reset the password. If no steward can sign in, a new address adds another.
- TZ is the club's time zone, such as Europe/London, which says when each day begins.
- SMTP is the mail relay's HOST:PORT, and SMTP_LOGIN is user:password@HOST if it needs a login. MAIL_FROM is the sender's address, and SITE_URL is where a mail's links lead.

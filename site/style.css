@import "stet/look";

/* Black ink on newsprint, with one spot color. */
@palette { color: #a3201b; gray: warm; buttons: ink }

:root {
  --radius: 2px;
  --font-heading: "Iowan Old Style", Georgia, "Liberation Serif", "Times New Roman", serif;
  --font-sans: "Franklin Gothic Book", "Helvetica Neue", "Liberation Sans", Arial, sans-serif;
  --background: light-dark(#f8f4ea, #171512);
  --card: light-dark(#fffdf6, #201d19);
  --popover: light-dark(#fffdf6, #201d19);
  --muted: light-dark(#f1ebdc, #26221d);
  --accent: light-dark(#f1ebdc, #26221d);
  --hairline: light-dark(#c9c1af, #47423a);
  --halftone: light-dark(#6f685b, #a39b8b);
}

/* The sheet, from the masthead down. */

.sheet-of-news { max-width: 78rem; margin-inline: auto; padding: 1.25rem clamp(1rem, 3vw, 2rem) 4rem }
.masthead { padding-bottom: .6rem; border-bottom: 4px solid; text-align: center }
.masthead p { margin: 0; font: italic .95rem var(--font-heading); color: var(--muted-foreground) }
.masthead a { font: 700 clamp(1.55rem, 6vw, 4rem)/1.1 var(--font-heading); letter-spacing: -.025em; color: inherit; text-decoration: none }

.folio { display: flex; flex-wrap: wrap; justify-content: space-between; gap: 0 2rem; margin-top: 2px; border-block: 1px solid }
.folio nav, .reader { display: flex; flex-wrap: wrap; align-items: center; gap: 0 clamp(.9rem, 2.5vw, 1.75rem) }
.folio a { color: inherit; text-decoration: none }
.folio nav { flex-wrap: nowrap; overflow-x: auto }
.folio nav a { padding-block: .65rem; white-space: nowrap }
.folio a:hover { color: var(--primary-text) }
.folio a[aria-current] { color: var(--primary-text); box-shadow: inset 0 -3px }
.reader { gap: 1rem; padding-block: .4rem; font-size: .8125rem }

.page { display: grid; grid-template-columns: minmax(0, 1fr); gap: 1.5rem; padding-top: 1.75rem }
.spread { display: grid; grid-template-columns: minmax(0, 1fr); gap: 1.5rem }
.spread > .stack { align-content: start }
.spread > aside { display: grid; align-content: start; gap: 2rem }
aside section > p { margin-block: .6rem 0; font: 1rem/1.4 var(--font-heading) }

@media (min-width: 77rem) {
  .spread { grid-template-columns: minmax(0, 1fr) 17.5rem }
  .spread > aside { padding-inline-start: 1.5rem; border-inline-start: 1px solid var(--hairline) }
}

/* Type. */

/* A name or an address may be one long word. In a table only those break, or every column could collapse. */
body { overflow-wrap: anywhere }
table { overflow-wrap: normal }
.person { display: block; min-width: 6rem; white-space: normal; overflow-wrap: anywhere }

h1, h2 { margin-block: 0 }
h1 { font-size: clamp(1.6rem, 3.4vw, 2.4rem); font-weight: 700; line-height: 1.1; letter-spacing: -.015em; overflow-wrap: anywhere }
h2 { font: 700 1.5rem/1.2 var(--font-heading); overflow-wrap: anywhere }
dialog h2 + p { margin-top: .5rem }
h1 + p { margin-top: .4rem; font: italic 1.125rem/1.35 var(--font-heading) }

.kicker, .stamp, .facts dt, .folio nav a, aside h2, .briefs h2, .chart th, .chart th button {
  font: 700 .75rem/1.3 var(--font-sans);
  letter-spacing: .08em;
  text-transform: uppercase;
}

.kicker { margin: 0 0 .35rem; color: var(--primary-text) }
.stamp { padding: 0 .3rem; border: 1.5px solid; font-size: .6875rem; color: var(--primary-text); white-space: nowrap }
.aside-note { font: italic .95rem var(--font-heading); color: var(--muted-foreground) }
.wait { display: block; font-style: italic; color: var(--muted-foreground) }
.address { font: 400 .875rem var(--font-sans); letter-spacing: 0; text-transform: none }
aside h2, .briefs h2 { margin: 0; padding-top: .5rem; border-top: 3px solid }

/* Tables are ruled as a results chart is: heavily at the ends, and lightly between the lines. */

.chart { --row-background: var(--background) }
.chart table { border-block: 2px solid }
.chart th { border-bottom: 1px solid; background: none; color: var(--foreground) }
.chart :is(th, td) { text-align: start }
.chart th button { flex-direction: row; color: inherit }
.chart td { border-color: var(--hairline) }

.winners-name { font: 700 1.0625rem/1.2 var(--font-heading) }
.winners-name.is-me { color: var(--primary-text) }

.buttons { display: flex; align-items: center; gap: .4rem; white-space: nowrap }
.buttons:empty { display: none }
.buttons > :first-child { min-width: 5.6rem }
button.outlined { background: none; box-shadow: inset 0 0 0 1px; font-weight: 700 }
button.outlined:hover { background: var(--card) }
button.entered { color: var(--primary-text) }

/* Smaller pieces. */

.tally { margin-inline-start: .4rem; padding: .05rem .4rem; border-radius: 1rem; background: var(--primary-text); color: var(--background); font-size: .75rem; font-weight: 700; letter-spacing: 0 }
[role=tab] .tally { margin: 0 }
[role=tablist] { flex-wrap: wrap; row-gap: 0 }

.agate { margin: .5rem 0 0; padding: 0; list-style: none }
.agate li { display: flex; align-items: center; gap: .5rem; margin: 0; padding-block: .35rem; border-bottom: 1px dotted var(--hairline); overflow-wrap: anywhere }
.agate li > :is(b, small):last-child { flex: none; max-width: 55%; margin-inline-start: auto; text-align: end }
.agate .margin { display: grid; flex: none; place-items: center; width: 1.25rem }
.agate a { color: inherit }

.ledger { max-width: 55rem }
.ledger b { font: 700 1.125rem/1.3 var(--font-heading) }
.ledger li { border-color: var(--hairline) }
.ledger label { flex: none; align-self: center }
.ledger a { color: inherit }
.ledger q { display: block; font: italic 1.0625rem/1.4 var(--font-heading); overflow-wrap: anywhere }

.facts { display: flex; flex-wrap: wrap; gap: .75rem 3rem; margin: 0; padding-block: .9rem; border-top: 2px solid; border-bottom: 1px solid }
.facts dd { margin: 0; font: 700 1.5rem/1.3 var(--font-heading); overflow-wrap: anywhere }

.callout { display: flex; flex-wrap: wrap; align-items: center; justify-content: space-between; gap: .75rem 1.5rem; padding: .9rem 1.1rem; border: 3px double }
.callout p { margin: 0; font: 1.0625rem/1.35 var(--font-heading) }

.unsent { display: block; margin-top: 1rem }
.unsent p { margin: 0 }
.unsent ul { max-width: 36rem }

.briefs { display: grid; grid-template-columns: repeat(auto-fill, minmax(min(20rem, 100%), 1fr)); align-items: start; gap: 2rem; margin-top: 2rem }
.pairs { display: grid; grid-template-columns: repeat(auto-fit, minmax(min(17rem, 100%), 1fr)); gap: 1rem 1.5rem }
.pairs > .card { align-self: start }
form.card { max-width: 55rem; border-color: var(--hairline) }

/* Signing in. */

.doorstep { max-width: 56rem; margin-inline: auto; padding-top: 2.5rem }
.welcome { display: grid; align-items: start; gap: 1.75rem 3rem }

@media (min-width: 50rem) {
  .welcome { grid-template: auto 1fr / 1fr 22rem }
  .welcome .sign-in { grid-area: 1 / 2 / 3 }
}

.sign-in { width: 100%; max-width: 24rem; margin-inline: auto }
.signed-out { visibility: hidden }
.sign-in-again { width: 26rem; border: 0; background: none; box-shadow: none }
.sign-in-again[open] { display: grid; gap: 1rem }
.sign-in-again > .row { order: -1 }
.sign-in-again::backdrop { background: var(--background) }
fieldset[name=code] { display: contents }

.item { min-width: 13rem; display: flex; align-items: center; gap: .75rem }
.item > :global(svg) { flex: none; width: 1.5rem; height: 1.5rem; stroke-width: 1.4 }
.item .title { font: 700 1.0625rem/1.2 var(--font-heading); color: inherit; text-decoration: none; overflow-wrap: anywhere }
.item a.title:hover { text-decoration: underline }
.item small { display: block; font-weight: 400; color: var(--muted-foreground) }
.item .stamp { margin-inline-start: .5rem }

.days, .entrants { display: flex; align-items: center; gap: .5rem }
.figure { flex: none; min-width: 1.7em; text-align: end; font-weight: 700; font-variant-numeric: tabular-nums }
.entrants .figure { min-width: 1.2em }

.track {
  flex: none;
  width: min(7.5rem, 28vw);
  padding-block: .25rem;
  border-inline-end: 1px solid var(--hairline);
  background-image: linear-gradient(to right, var(--hairline) 1px, transparent 1px);
}

.bar { display: block; height: .6rem; min-width: 1px; background: var(--halftone); print-color-adjust: exact }

.dots { display: flex; flex-wrap: wrap; align-items: center; gap: .2rem; width: min(10rem, 36vw) }
.nobody { font: italic 1rem var(--font-heading); color: var(--muted-foreground) }

.dot {
  display: inline-block;
  flex: none;
  width: .75rem;
  height: .75rem;
  border: 1.5px solid;
  border-radius: 50%;
  background: currentColor;
  color: var(--foreground);
  print-color-adjust: exact;
}

.dot.had-won { background: none }

/* The reader's own mark is a diamond, so that it doesn't depend on color. */
.dot.me { color: var(--primary-text); border-radius: 2px; transform: rotate(45deg) scale(.92) }
.dot.winner { margin: .25rem; outline: 1.5px solid; outline-offset: 2px }

.key { display: flex; flex-wrap: wrap; gap: .3rem 1.25rem; padding: 0; margin: 0; font-size: .8125rem; color: var(--muted-foreground) }
.key li { display: flex; align-items: center; gap: .4rem; margin: 0 }
.key .bar { width: 1.5rem }

/* A tablet has the whole table, and less room for it. */
@media (48rem <= width < 58rem) {
  .item { min-width: 10rem }
  .track { width: 12vw }
  .dots { width: 12vw }
}

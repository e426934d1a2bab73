.cases { display: grid; gap: 2.25rem }
summary { margin-bottom: 1rem }

article { display: grid; align-items: start; gap: 1rem 2rem }

h2 { display: flex; grid-column: 1 / -1; align-items: center; gap: .6rem; margin: 0; padding-bottom: .5rem; border-bottom: 2px solid }
h2 :global(svg) { flex: none; width: 1.5rem; height: 1.5rem; stroke-width: 1.4 }
h2 a { color: inherit; text-decoration: none }
h2 small { flex: none; margin-inline-start: auto; font: .875rem var(--font-sans); color: var(--muted-foreground) }

.hidden-detail { padding: 1rem 1.25rem; border: 1px dashed var(--halftone); background: var(--card) }
.statements { display: grid; gap: 1.5rem }
.statements .kicker { color: inherit }
.when { margin-inline-start: .6rem; font-weight: 400; letter-spacing: 0; text-transform: none; color: var(--muted-foreground) }

blockquote { margin: 0; padding: 0; border: 0; font: italic 1.25rem/1.35 var(--font-heading); color: inherit; white-space: pre-line; overflow-wrap: anywhere }
.caution { margin: .4rem 0 0; font-size: .875rem; font-weight: 700; color: var(--primary-text) }
.row { margin-top: .6rem }

@media (min-width: 44rem) {
  article { grid-template-columns: 2fr 3fr }
  .statements { padding-top: 1rem }
}

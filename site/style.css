@import "stet/look";

@palette { color: #3f4fb8 }

/* The frame */
.account .titled > * { max-width: 9rem; overflow: hidden; text-overflow: ellipsis }
.shell > header > .row { flex-wrap: wrap }
.shell > header > .row > button { flex-grow: 1; justify-content: start; padding-inline: 0.5rem }
:is(td, h2, h3) a:not(:hover) { text-decoration: none }
td a { font-weight: 500 }
.list small { white-space: normal }
.empty > .row { margin-top: 1rem; justify-content: center }
.list:empty { display: none }

/* Signing in */
.sign-in { width: 100%; max-width: 24rem; margin: 12vh auto 0 }
.sign-in .mark { width: 2rem; height: 2rem; color: var(--primary-text) }
.sign-in-again .sign-in { margin-top: 0 }
.signed-out { visibility: hidden }
.sign-in-again { width: 26rem; border: 0; background: none; box-shadow: none }
.sign-in-again[open] { display: grid; gap: 1rem }
.sign-in-again > .row { order: -1 }
.sign-in-again::backdrop { background: var(--background) }

/* Forms */
.short-form { max-width: 28rem }
label[for] { margin-bottom: 0.375rem }
.form-dialog { width: 34rem }
/* The buttons under a long list stay in sight. */
.form-dialog:has(.decision) { padding-bottom: 0 }
.decision {
  position: sticky; bottom: 0; z-index: 2; max-width: none; padding-block: 1rem;
  border-top: 1px solid var(--border); background: var(--popover);
}
.decision > footer { margin: 0; padding: 0; border: 0 }

/* A name, with a line of detail under it */
.titled { display: grid; justify-items: start; line-height: 1.35 }
.titled > :first-child { font-weight: 500 }
.titled small { color: var(--muted-foreground); font-weight: 400 }

.cards {
  display: grid;
  gap: 1rem;
  grid-template-columns: repeat(auto-fill, minmax(min(18rem, 100%), 1fr));
}
.cards > .card { gap: 0.5rem; align-content: start; justify-content: stretch }

/* Values */
.value { font-variant-numeric: tabular-nums; overflow-wrap: anywhere }
.value, .history p { white-space: pre-wrap }
.value .swatch { margin-inline-end: 0.35em; vertical-align: -0.14em }
.swatch {
  display: inline-block; flex: none; width: 1em; height: 1em;
  border-radius: 0.25em; box-shadow: inset 0 0 0 1px #8886;
}
.key {
  padding: 0;
  border: 0;
  background: none;
  font-family: var(--font-mono, ui-monospace, monospace);
}
.why { display: grid; line-height: 1.35; overflow-wrap: anywhere }
.row-buttons { display: flex; justify-content: end }
.why small:not(.danger) { color: var(--muted-foreground) }

/* Each source has one color, wherever it's shown. */
.from-default, .outcome-unchanged {
  --tint: var(--secondary);
  --ink: var(--muted-foreground);
  --mark: light-dark(#c3c8d4, #565c6b);
}
.from-package, .outcome-held_by_package {
  --tint: light-dark(#d9f1f0, #12403f);
  --ink: light-dark(#0b5f5c, #8fe0da);
  --mark: #2aa39c;
}
.from-exception, .outcome-opted_out {
  --tint: light-dark(#fdeccb, #4a3410);
  --ink: light-dark(#7d4a00, #f7cd84);
  --mark: #e39a22;
}
.badge[class*=from-] { background: var(--tint); color: var(--ink) }

.layers { margin-bottom: 2rem }
.layers .value { font-size: 1.375rem }
.layers .follows {
  color: var(--muted-foreground);
  font-size: 1rem;
  font-weight: 400;
  letter-spacing: 0;
}

/* Previews */
.preview { gap: 2rem; margin-top: 2rem }
.outcome-reached { --mark: var(--primary) }
.preview .stats > div { border-top: 4px solid var(--mark) }
.preview .stats > div:not(.outcome-reached) dd { color: var(--muted-foreground) }
.preview section { gap: 0.5rem; padding: 0; border: 0 }
.preview h2 { padding-inline-start: 0.6rem; border-inline-start: 4px solid var(--mark) }
.preview.out-of-date { opacity: 0.5 }
.save-bar {
  position: sticky; bottom: 0; z-index: 2; display: flex; flex-flow: row wrap; align-items: center; gap: 0.75rem;
  max-width: none; padding-block: 1rem; border-top: 1px solid var(--border); background: var(--background);
}
/* On a phone, the bar sits above the navigation. */
@media (width < 48rem) { .save-bar { bottom: 3.5rem } }
.save-bar > :is(:first-child:not(button), [hidden] + p) { flex: 1 1 18rem }

/* Releases */
.release { overflow-wrap: anywhere }
.release-tabs { flex-wrap: wrap; row-gap: 0 }
.ticked { max-height: 12rem; overflow-y: auto }
/* A ticked row's tint is wider than the page's text. */
.apply-bar { margin-inline: -0.75rem; padding-inline: 0.75rem }
/* At the end, a toast would cover it. */
.apply-bar > button { order: -1 }
.apply-bar > p { margin: 0 }

/* The history */
.history > li { align-items: start; flex-wrap: nowrap }
.history .detail { font-size: 0.9em; overflow-wrap: anywhere }
.history q { display: block; font-style: italic; overflow-wrap: anywhere }
.history details {
  margin: 0;
  padding: 0;
  border: 0;
  color: var(--muted-foreground);
  font-size: 0.9em;
}
.history summary { justify-content: start; min-height: 0; padding: 0; font-weight: 400 }
.history time { flex: none; width: 6.5em; font-size: 0.875em; text-align: end }

/* Tallies */
.tally { display: flex; height: 0.5rem; overflow: hidden; border-radius: 1rem }
.tally, .tally > span { background: var(--mark) }
.tally-row { display: inline-flex; align-items: center; gap: 0.75rem }
.tally-row .tally { width: clamp(3rem, 14vw, 12rem) }
.tally-row .tally + span { min-width: 4.5em }
.tally-row .badge { order: -1 }
.legend {
  display: inline-flex;
  gap: 1rem;
  margin-inline: 0.5rem;
  color: var(--muted-foreground);
  font-size: 0.875em;
}
.legend > span::before {
  content: ""; display: inline-block; width: 0.7em; height: 0.7em; margin-inline-end: 0.4em;
  border-radius: 50%; background: var(--mark);
}

/* The overview */
.overview { display: grid; gap: 2.5rem; align-items: start; margin-top: 2rem }
.overview > div { gap: 2.5rem }
@media (width >= 70rem) { .overview { grid-template-columns: 3fr 2fr } }

/* The matrix */
main:has(.matrix) { max-width: none }
.matrix { max-height: calc(100dvh - 13rem); container-type: inline-size }
/* The names are pinned, so they wrap before they take half of it. */
.matrix .titled {
  width: max-content;
  max-width: calc(50cqi - 2rem);
  overflow-wrap: anywhere;
  white-space: normal;
}
/* On a phone, any room that's to spare goes to the values. */
@media (width < 48rem) { .matrix th:first-child { width: 0 } }
.matrix-tools > input { width: 14rem }
.matrix-cell {
  display: inline-grid;
  width: max-content;
  max-width: 16rem;
  margin-inline: -0.5rem;
  padding: 0.2rem 0.5rem;
  border-radius: 0.4rem;
  line-height: 1.25;
  white-space: normal;
}
.matrix-cell:not(.from-default) { background: var(--tint); color: var(--ink); font-weight: 600 }
.matrix-cell small { color: inherit; font-size: 0.75em; font-weight: 400 }

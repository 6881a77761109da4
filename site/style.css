@import "stet/look";

/* A bound register: blue-black ink on cream paper, with pale rules and a red margin. */
@palette { color: #24467c; gray: warm }

:root {
  --radius: 4px;
  --font-heading: "Iowan Old Style", Charter, Georgia, "Liberation Serif", serif;
  --font-figures: ui-monospace, "SF Mono", Consolas, "Liberation Mono", monospace;
  --desk: light-dark(#efebe1, #131211);
  --paper: light-dark(#fffefa, #1d1c1a);
  --rule: light-dark(#cfdcea, #323c49);
  --red-ink: light-dark(#b3261e, #f2938c);
  --margin-rule: light-dark(#e2a9a3, #6b3a36);
}

body { min-height: 100dvh; background: var(--paper) }
h1 { font-size: 2rem; letter-spacing: 0; overflow-wrap: anywhere }
h2 { font-family: var(--font-heading); font-size: 1.35rem; letter-spacing: 0 }
.brand { font-family: var(--font-heading); font-size: 1.2rem }

.ruled-page {
  position: relative;
  max-width: 78rem;
  min-height: calc(100dvh - var(--look-bars));
  background: var(--paper);
}

@media screen and (width >= 48rem) {
  body { background: var(--desk) }

  .ruled-page {
    padding: 2rem 2.5rem 4rem 4.5rem;
    border-inline: 1px solid var(--border);
  }

  .ruled-page::before {
    content: "";
    position: absolute;
    inset: 0 auto 0 2.5rem;
    border-left: 4px double var(--margin-rule);
  }
}

.ruled-page section { padding-top: .75rem; border-top: 1px solid var(--primary-text) }
.ruled-page > :is(hgroup, header) + *, .ruled-page > .two-columns { margin-top: 1.5rem }
h1 a { display: inline-block }
:is(.bottle-label, .history, .notice, .outcome) p { max-width: none; margin: 0 }
nav .badge { padding-inline: .45rem; border-radius: 1rem; background: var(--red-ink); color: var(--paper) }

tr { --row-background: var(--paper) }
tbody tr:has(.row-link):hover { --row-background: color-mix(in srgb, var(--rule) 25%, var(--paper)) }
tbody { --border: var(--rule) }
td .name, .corrected, .under-review { margin-right: .5rem }
td.folds { white-space: normal }
td small { display: block; color: var(--muted-foreground) }

.code, .figure { font-family: var(--font-figures); white-space: nowrap }
.figure { font-weight: 600 }

.short-form { max-width: 26rem }

.two-columns { display: grid; gap: 2rem 3rem; align-items: start }
.two-columns > * { min-width: 0 }

@media (width >= 60rem) {
  .two-columns { grid-template-columns: 2fr 3fr }
  .two-columns.even { grid-template-columns: 1fr 1fr }
}

/* A bottle */
.bottle-label {
  padding: 1.25rem 1.5rem;
  border: 4px double var(--primary-text);
  border-radius: 8px;
  text-align: center;
  overflow-wrap: anywhere;
}

.bottle-label .contents { font-family: var(--font-heading); font-size: 1.15rem }
.bottle-label .figure { font-size: 2.1rem; color: var(--primary-text); white-space: normal }
.bottle-label .working { color: var(--muted-foreground) }

.expiry { margin: 0 }

.facts { display: block }
.facts > div { display: flex; align-items: baseline; gap: 1rem; padding-block: .45rem; border-bottom: 1px solid var(--rule) }
.facts dt { flex: 0 0 7rem; color: var(--muted-foreground); font-weight: normal }
.facts dd { margin: 0; overflow-wrap: anywhere }

.family { --muted-foreground: var(--foreground) }

@media screen {
  .family { max-height: 26rem }
}

.history { margin: 0; padding: 0; list-style: none }
.history li { display: grid; gap: .5rem 2rem; margin: 0; padding-block: .9rem; border-bottom: 1px solid var(--rule) }
.history li > div { display: grid; gap: .35rem; align-content: start; overflow-wrap: anywhere }
.history small { display: block; color: var(--muted-foreground) }

@media (width >= 48rem) {
  .history li { grid-template-columns: 7rem minmax(15rem, 3fr) minmax(0, 6fr) }
}

/* Corrections */
del, del.figure { color: inherit; font-weight: normal; text-decoration-color: color-mix(in srgb, var(--red-ink) 55%, transparent) }
ins { color: var(--red-ink); font-weight: 600; text-decoration: none }

/* Each value is a box, which no mark typed in it can reach out of. A long one wraps on its own side of the arrow. */
.change { white-space: nowrap }
.change > bdi { display: inline-block; max-width: calc(50% - 1em); vertical-align: top; white-space: normal; overflow-wrap: anywhere }
.ancestor { display: inline-block }
td:has(.summary) { flex-basis: 100% } /* on a phone's card */

/* Two expiries wrap at their arrow instead, so that each date stays whole. */
.reached .change { white-space: normal }
.reached .change > bdi { display: inline; vertical-align: baseline; white-space: nowrap }
.reached { position: relative }
.reached small.warning { color: var(--red-ink) }
.reached.descendant::before { content: "↳"; position: absolute; left: -16px; color: var(--muted-foreground) }

.reason { margin: 0 }
.reason + .row { margin-top: 1rem }
.reason blockquote { margin: 0; padding: 0; border: 0; color: inherit }
.reason figcaption::before { content: "— " }
.reason blockquote, q { font: italic 1.1rem / 1.4 var(--font-heading); white-space: pre-line; overflow-wrap: anywhere }

.notice {
  --paper: light-dark(#fdf4dc, #322a15);
  max-width: none;
  padding: .75rem 1rem;
  border-left: 3px solid light-dark(#b7791f, #d9a441);
  background: var(--paper);
}

.notice button { background: var(--card) }

.outcome { --gap: 1.25rem }
.outcome > div { flex: 1 1 16rem }

.stamp {
  padding: .3rem .9rem;
  border: 4px double;
  border-radius: 6px;
  color: var(--muted-foreground);
  font-size: 1.1rem;
  letter-spacing: .12em;
  text-transform: uppercase;
  rotate: -3deg;
}

.stamp.approved { color: light-dark(#1c6b3c, #7fd19b) }
.stamp.rejected { color: var(--red-ink) }
.decision { max-width: 36rem }

/* The past */
@media (width >= 48rem) {
  .as-of { margin-left: auto }
}

.as-of label { display: flex; align-items: center; gap: .5rem; white-space: nowrap }
.notice.past { --paper: light-dark(#e7eef8, #1d2938); border-color: var(--primary-text) }
.notice.past p { flex: 1 1 14rem }
td small.since { color: var(--red-ink) }

/* Forms */
.field-pairs { display: grid; grid-template-columns: 1fr 1fr; gap: 1rem; align-items: start }
.field-pairs > * { min-width: 0 }
.field-pairs .both { grid-column: span 2 }
aside .empty { max-width: none; border: 2px dashed var(--rule); border-radius: 8px }
.dimmed { opacity: .6; transition: opacity 150ms 150ms }
form > footer { justify-content: start; border: 0; padding-top: 0 }
[role=option] small { display: block; color: var(--muted-foreground) }
.unusable { color: var(--red-ink) }
.method { --gap: 1.5rem }

/* Signing in */
.lobby { padding-top: 10vh }
.emblem { width: 2.25rem; height: 2.25rem; color: var(--primary-text) }
.sign-in { width: 100%; max-width: 24rem; margin-inline: auto }
.signed-out { visibility: hidden }
.sign-in-again { width: 26rem; border: 0; background: none; box-shadow: none }
.sign-in-again[open] { display: grid; gap: 1rem }
.sign-in-again > .row { order: -1 }
.sign-in-again::backdrop { background: var(--background) }

@media print {
  .not-printed, .toolbar { display: none }
}

@import "stet/look";

/* The colors are an airport's: signs in yellow on navy. */
@palette { color: #1d3f8f; gray: cool }

:root {
  --radius: 8px;
  --font-size: 15px;
  --navy: #0f1b36;
  --signal: #ffc93c;
  --worked: light-dark(#0b7a55, #4fd6a3);
  --failed: light-dark(#c5303b, #ff8a8f);
  --doubt: light-dark(#9a5b00, #ffc93c);
  --mixed: light-dark(#6b46c1, #c4b0ff);
  --font-board: ui-monospace, "SF Mono", Menlo, Consolas, "DejaVu Sans Mono", monospace;
}

/* The frame */
.masthead { background: var(--navy); color: var(--foreground) }
.masthead .brand svg { background: var(--signal); color: var(--navy) }
.masthead nav { background: var(--navy) }
.masthead nav a { color: #c2cbe0 }
.masthead nav a:is(:hover, [aria-current]) { background: #ffffff17; color: white }
.masthead nav a[aria-current] svg { color: var(--signal) }
.own-name { max-width: 9rem; overflow: hidden; text-overflow: ellipsis }
.masthead .count { min-width: 1.25rem; padding-inline: 0.3rem; border-radius: 1rem; background: var(--signal); color: var(--navy); font-size: 0.75rem; font-weight: 700; line-height: 1.25rem; text-align: center }
@media (width < 48rem) {
  .masthead nav a { position: relative }
  .masthead .count { position: absolute; inset: 0.125rem auto auto calc(50% + 0.5rem) }
}
.slim { max-width: 44rem }
.with-aside { display: grid; grid-template-columns: minmax(0, 1fr) 20rem; gap: 2rem; align-items: start }
@media (width < 60rem) { .with-aside { grid-template-columns: minmax(0, 1fr) } }
.field-row { --column-width: 10rem; --gap: 1rem }

/* A list of tips */
.tips { margin: 0; padding: 0; overflow: hidden; list-style: none }
.tips > * + * { border-top: 1px solid var(--border) }

/* A tip's airport, airline and topic */
.tags { display: flex; flex-wrap: wrap; align-items: center; gap: 0.25rem 0.5rem; color: var(--muted-foreground); font-size: 0.875rem }
.tags > :not(.airport) + *::before { content: "·"; margin-inline-end: 0.5rem }
.airport { padding: 0 0.375rem; border-radius: 4px; background: var(--signal); color: var(--navy); font: 700 0.8125rem/1.5 var(--font-board) }

/* A status, as a departures board would show it */
.is-working, .is-back { --tone: var(--worked); --lamp: #5fe3b0 }
.is-hit_or_miss { --tone: var(--mixed); --lamp: #cdbcff }
.is-unconfirmed { --tone: var(--muted-foreground); --lamp: #c2cbe0 }
.is-in_doubt { --tone: var(--doubt); --lamp: var(--signal) }
.is-dead { --tone: var(--failed); --lamp: #ff9a9e }
.sign { display: inline-block; padding: 0.125rem 0.5rem; border-radius: 4px; background: linear-gradient(#1d2c50 50%, var(--navy) 50%); color: var(--lamp); font: 700 0.75rem/1.6 var(--font-board); letter-spacing: 0.08em; text-transform: uppercase; white-space: nowrap }

.outcome { font-weight: 600; white-space: nowrap }
.outcome svg { margin-inline-end: 0.25rem; vertical-align: -0.15em }
.outcome.worked { color: var(--worked) }
.outcome.failed { color: var(--failed) }

.actions { --gap: 0.125rem }
.actions > .ghost { color: var(--muted-foreground) }
.save[aria-pressed=true] svg { fill: var(--signal) }

/* Signing in */
.sign-in { width: 100%; max-width: 24rem; margin-inline: auto }
.signed-out { visibility: hidden }
.sign-in-again { width: 26rem; border: 0; background: none; box-shadow: none }
.sign-in-again[open] { display: grid; gap: 1rem }
.sign-in-again > .row { order: -1 }
.sign-in-again::backdrop { background: var(--background) }
fieldset[name=code] { display: contents }

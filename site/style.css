@import "stet/look";

/* The colors are an airport's: signs in yellow on navy. */
@palette { color: #1d3f8f; gray: cool }

:root {
  --radius: 8px;
  --navy: #0f1b36;
  --signal: #ffc93c;
  --font-board: ui-monospace, "SF Mono", Menlo, Consolas, "DejaVu Sans Mono", monospace;
}

/* The frame */
.masthead { background: var(--navy); color: var(--foreground) }
.masthead .brand svg { color: var(--signal) }
.slim { max-width: 44rem }
.field-row { --column-width: 10rem; --gap: 1rem }

/* A tip's airport, airline and topic */
.tags { display: flex; flex-wrap: wrap; align-items: center; gap: 0.25rem 0.625rem; color: var(--muted-foreground); font-size: 0.875rem }
.airport { padding: 0 0.375rem; border-radius: 4px; background: var(--signal); color: var(--navy); font: 700 0.8125rem/1.5 var(--font-board) }

/* Signing in */
.sign-in { width: 100%; max-width: 24rem; margin-inline: auto }
.signed-out { visibility: hidden }
.sign-in-again { width: 26rem; border: 0; background: none; box-shadow: none }
.sign-in-again[open] { display: grid; gap: 1rem }
.sign-in-again > .row { order: -1 }
.sign-in-again::backdrop { background: var(--background) }
fieldset[name=code] { display: contents }

.filters { display: grid; grid-template-columns: minmax(0, 3fr) minmax(0, 2fr); gap: 0.5rem }
.filters > * { width: 100% }
.statuses { overflow-x: auto }
.statuses .segmented { width: max-content }
.statuses small { color: var(--muted-foreground) }
@media (width < 40rem) {
  .statuses .segmented { flex-wrap: wrap; width: auto }
  .statuses button { padding-inline: 0.375rem; font-size: 0.75rem }
}

aside h2 { display: flex; align-items: center; gap: 0.5rem; font-size: 1rem }

.departed { padding: 1.25rem 1.25rem 0.5rem; border-radius: var(--radius); background: var(--navy); color: var(--foreground) }
.departed h2 { color: var(--signal); font: 700 0.8125rem var(--font-board); letter-spacing: 0.08em; text-transform: uppercase }
.departed ul { margin: 0.75rem 0 0; padding: 0; list-style: none }
.departed li { display: grid; margin: 0; padding-block: 0.625rem; border-top: 1px solid #ffffff1f; overflow-wrap: anywhere }
.departed small { color: var(--failed); font: 0.75rem/1.6 var(--font-board) }
.departed a { color: inherit; font-size: 0.9375rem; line-height: 1.35; text-decoration: none }
.departed a:hover { text-decoration: underline }

.explainer { display: grid; gap: 0.625rem }
.explainer h2 { margin: 0 }
.explainer p { margin: 0; color: var(--muted-foreground); font-size: 0.875rem }

.reports { margin: 0; padding: 0; list-style: none }
.report { display: grid; grid-template-columns: 7.5rem minmax(0, 1fr) auto; gap: 0.25rem 1rem; align-items: baseline; margin: 0; padding-block: 0.75rem; border-top: 1px solid var(--border) }
.date { font: 0.8125rem var(--font-board); color: var(--muted-foreground) }
.story { display: grid; gap: 0.125rem; overflow-wrap: anywhere }
.who { margin: 0 }
.note { margin: 0; white-space: pre-line }
.struck :is(.date, .who, .note) { filter: grayscale(1); color: var(--muted-foreground); text-decoration: line-through }
.ruling { margin: 0; color: var(--doubt); font-size: 0.875rem }

.turn { display: flex; align-items: center; gap: 0.75rem; color: var(--tone); font: 700 0.75rem var(--font-board); letter-spacing: 0.08em; text-transform: uppercase }
.turn.is-back { --tone: var(--failed) }
.turn::before, .turn::after { content: ""; flex: 1; border-top: 2px dashed }
.turn + .report { border-top: 0 }

@media (width < 40rem) {
  .report { grid-template-columns: minmax(0, 1fr) auto }
  .story { grid-area: 2 / 1 / auto / -1 }
}

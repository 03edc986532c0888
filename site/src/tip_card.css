.tip { position: relative; display: flex; align-items: center; gap: 0.5rem 1rem; margin: 0; padding: 0.875rem 1rem }
.tip:hover { background: var(--muted) }
.rank { flex: none; min-width: 1.25rem; color: var(--muted-foreground); font: 700 0.9375rem var(--font-board); text-align: end }
.words { display: grid; flex: 1; gap: 0.25rem; min-width: 0; overflow-wrap: anywhere }
.tip-title { color: inherit; font-weight: 600; line-height: 1.35; text-decoration: none }
.tip-title::after { content: ""; position: absolute; inset: 0 }
.is-dead .tip-title { color: var(--muted-foreground) }
.health { display: grid; flex: none; gap: 0.25rem; justify-items: start; width: 8.75rem }
.health small { color: var(--muted-foreground); font-size: 0.8125rem; line-height: 1.25 }

.keep { position: relative }
.months { position: relative; flex: none; width: 6rem }
.months line { stroke: var(--border) }
.worked { fill: var(--worked) }
.failed { fill: var(--failed) }

@media (width < 40rem) {
  .tip { flex-wrap: wrap }
  .rank { display: none }
  .words { flex-basis: 100% }
  .health { flex: 1; order: 1 }
  .months, .keep { order: 2 }
}

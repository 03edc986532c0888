figure { display: grid; gap: 0.5rem; margin: 0 }
figure.came-back { --tone: var(--failed) }
svg { display: block }
.worked { --mark: var(--worked) }
.failed { --mark: var(--failed) }

.axis { stroke: var(--muted-foreground) }
.grid { stroke: var(--border) }
.tick { fill: var(--muted-foreground); font-size: 0.75rem; text-anchor: middle }
.since { fill: var(--tone); opacity: 0.09 }
.turn-line, .back-line { stroke: var(--tone); stroke-width: 2; stroke-dasharray: 5 4 }
.turn-label, .back-label { fill: var(--tone); stroke: var(--card); stroke-width: 4; paint-order: stroke; font: 700 0.8125rem var(--font-board) }
.back-line, .back-label { --tone: var(--worked) }
.dot { fill: var(--mark); stroke: var(--card) }
.dot.wrong { fill: var(--card); stroke: var(--mark); stroke-width: 2 }
.dot:hover { stroke: var(--foreground); stroke-width: 2 }

.legend { display: flex; flex-wrap: wrap; gap: 0.25rem 1.25rem; margin: 0; padding: 0; list-style: none; color: var(--muted-foreground); font-size: 0.8125rem }
.legend li { display: flex; align-items: center; gap: 0.375rem; margin: 0 }
.legend i { width: 0.7rem; height: 0.7rem; border: 2px solid var(--mark, currentColor); border-radius: 50%; background: var(--mark, none) }

.fit { padding: 0; border: 0; font-size: 0.875rem }
.fit p { max-width: 46rem; margin-block: 0.25rem 0.75rem; color: var(--muted-foreground) }
.fit strong { color: var(--foreground) }
.step { color: color-mix(in srgb, var(--muted-foreground) 30%, var(--card)); fill: currentColor; stroke: currentColor }
.try { display: flex; flex-wrap: wrap; align-items: end; gap: 0.25rem 1rem; margin-top: 0.75rem }
.step:hover, .step.tried { color: var(--muted-foreground) }
.step.best { color: var(--tone) }

@media (width < 40rem) {
  .dot { r: 4px }
  .tick { font-size: 0.625rem }
}

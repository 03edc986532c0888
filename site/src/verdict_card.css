.verdict { display: grid; gap: 1.25rem; border-top: 4px solid var(--tone) }
.answer { display: grid; gap: 0.375rem; justify-items: start }
.answer > * { margin: 0 }
.answer h2 { font-size: 1.375rem }
.figures { display: grid; grid-template-columns: repeat(auto-fit, minmax(9rem, 1fr)); gap: 0.75rem 1.5rem; padding-top: 1rem; border-top: 1px solid var(--border) }
dt { color: var(--muted-foreground); font-size: 0.8125rem }
dd { margin: 0; font-weight: 600 }

@media (width < 40rem) { dd { font-size: 0.8125rem } }

.flagged { display: flex; align-items: center; gap: 0.5rem; color: var(--failed) }
.died { border-color: var(--failed); background: color-mix(in srgb, var(--failed) 5%, var(--card)) }

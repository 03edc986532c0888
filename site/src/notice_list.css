.good-news { margin-bottom: 1.5rem; padding-inline: 1rem; border: 1px solid var(--worked); border-radius: var(--radius); background: color-mix(in srgb, var(--worked) 8%, var(--card)) }
.recovery-notice { display: flex; align-items: center; gap: 0.75rem; padding-block: 0.625rem }
.recovery-notice + .recovery-notice { border-top: 1px solid var(--border) }
.recovery-notice :global(svg), strong { color: var(--worked) }
.recovery-notice :global(svg), button { flex: none }
p { flex: 1; min-width: 0; max-width: none; margin: 0; overflow-wrap: anywhere }
button { border: 1px solid var(--worked); background: var(--card) }
a { color: inherit; text-decoration: underline }

@media (width < 40rem) {
  p { font-size: 0.875rem }
  .recovery-notice :global(svg) { display: none }
}

.band { margin-bottom: 1.5rem; padding-inline: 1rem; border-radius: var(--radius) }
.banner { display: flex; align-items: center; gap: 0.75rem; padding-block: 0.625rem }
.banner + .banner { border-top: 1px solid var(--divider) }
.banner :global(svg), button { flex: none }
p { flex: 1; min-width: 0; max-width: none; margin: 0; overflow-wrap: anywhere }
a { color: inherit; text-decoration: underline }

.warnings { --divider: #0f1b3633; background: var(--signal); color: var(--navy) }
.warnings button { border-color: transparent; background: var(--navy); color: white }

.notices { --divider: var(--border); border: 1px solid var(--worked); background: color-mix(in srgb, var(--worked) 8%, var(--card)) }
.notices :global(svg), .notices strong { color: var(--worked) }
.notices button { border: 1px solid var(--worked); background: var(--card) }

@media (width < 40rem) {
  p { font-size: 0.875rem }
  .banner :global(svg) { display: none }
}

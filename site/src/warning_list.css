.band { margin-bottom: 1.5rem; padding-inline: 1rem; border-radius: var(--radius); background: var(--signal); color: var(--navy) }
.death-notice { display: flex; align-items: center; gap: 0.75rem; padding-block: 0.625rem }
.death-notice + .death-notice { border-top: 1px solid #0f1b3633 }
.death-notice :global(svg), button { flex: none }
p { flex: 1; min-width: 0; max-width: none; margin: 0; overflow-wrap: anywhere }
a { color: inherit; text-decoration: underline }
button { border-color: transparent; background: var(--navy); color: white }

@media (width < 40rem) {
  p { font-size: 0.875rem }
  .death-notice :global(svg) { display: none }
}

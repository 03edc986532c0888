.death-notice { display: flex; align-items: center; gap: 0.75rem; padding: 0.75rem 1rem; border-radius: var(--radius); background: var(--signal); color: var(--navy) }
.death-notice :global(svg), button { flex: none }
p { flex: 1; min-width: 0; margin: 0; overflow-wrap: anywhere }
a { color: inherit; text-decoration: underline }
button { border-color: transparent; background: var(--navy); color: white }

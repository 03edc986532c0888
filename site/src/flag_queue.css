ul { margin: 0; padding: 0; list-style: none }
.queue { max-width: 48rem; overflow-wrap: anywhere }
.queue a { font-weight: 600 }
.claimed { margin: 0.25rem 0 0 }
blockquote { margin: 0.5rem 0 0 }
.flags li { display: flex; gap: 0.5rem; margin: 0; padding: 0.5rem 0.75rem; background: color-mix(in srgb, var(--signal) 16%, transparent) }
.flags :global(svg) { flex: none; margin-top: 0.2em; color: var(--doubt) }

.welcome { display: grid; grid-template-columns: 3fr 2fr; min-height: 100dvh }
.pitch { display: grid; align-content: center; gap: 1.5rem; padding: clamp(1.5rem, 7vw, 7rem); background: var(--navy); color: var(--foreground) }
.pitch > * { max-width: 36rem; margin: 0 }
.pitch .muted { color: #c2cbe0; font-size: 1.0625rem }
.name { display: flex; align-items: center; gap: 0.5rem; color: var(--signal); font: 700 0.9375rem var(--font-board); letter-spacing: 0.06em; text-transform: uppercase }
h2 { font-size: clamp(1.5rem, 3.4vw, 2.75rem); line-height: 1.15 }
.door { display: grid; align-content: center; padding: 1.5rem }

.illustration { width: 100% }
rect { fill: var(--failed); opacity: 0.12 }
line { stroke: #c2cbe0 }
.turn { stroke: var(--signal); stroke-width: 1.5; stroke-dasharray: 4 3 }
text { fill: var(--signal); font: 700 10px var(--font-board); letter-spacing: 0.08em; text-anchor: end }
.worked { fill: var(--worked) }
.failed { fill: var(--failed) }

@media (width < 52rem) {
  .welcome { grid-template-columns: 1fr }
  .illustration { display: none }
}

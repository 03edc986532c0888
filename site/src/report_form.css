.outcomes { display: grid; grid-template-columns: 1fr 1fr; gap: 0.5rem; padding: 0; border: 0 }
.outcomes label { padding: 0.625rem; border: 1px solid var(--border); border-radius: var(--radius); font-weight: 600; white-space: nowrap; cursor: pointer }
.outcomes .worked { --tone: var(--worked) }
.outcomes .failed { --tone: var(--failed) }
.outcomes label:has(:checked) { border-color: var(--tone); background: color-mix(in srgb, var(--tone) 10%, transparent); color: var(--tone) }
.outcomes input { accent-color: var(--tone) }

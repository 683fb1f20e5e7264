.reports { display: grid; grid-template-columns: repeat(auto-fit, minmax(min(13rem, 100%), 1fr)); gap: 1rem; padding: 0 }
.report { display: flex; flex-direction: column; gap: 0; padding: 0.9rem 1.1rem; border-top: 4px solid var(--stage) }
.report > * { margin: 0 }
.report > h2 { font-size: 1rem }

.total { min-height: 2.75rem; align-content: center; color: var(--muted-foreground) }
.total strong { font-size: 1.75rem; color: var(--foreground) }
.report > .removed { margin-bottom: 0.5rem; font-weight: 600 }

.tally { display: flex; align-items: center; gap: 0.5rem; min-height: 2.25rem; border-top: 1px solid var(--border) }
.clerk { flex: 1; min-width: 0; overflow-wrap: anywhere }
.history div { overflow-wrap: anywhere }

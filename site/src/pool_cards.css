.pools {
  display: grid;
  grid-template-columns: repeat(auto-fit, minmax(min(15.5rem, 100%), 1fr));
  gap: 1rem;
  margin: 0;
  padding: 0;
}
.pool { display: flex; gap: 1rem; padding: 1rem 1.25rem 1rem 1rem }
.pool.gap { border-color: var(--destructive) }
.pool.gap .size { color: var(--destructive) }

.tank {
  display: flex;
  flex: 0 0 1.5rem;
  align-items: end;
  overflow: hidden;
  border-radius: 0.4rem;
  background: color-mix(in srgb, var(--stage) 16%, transparent);
}
.tank > div { width: 100%; background: var(--stage); transition: height 0.6s }
.gap .tank { background: var(--gap-stripes) }

.figures { flex: 1; min-width: 0 }
.figures p { margin: 0.1rem 0 0 }
h2 { font-size: 1rem }
.size { color: var(--muted-foreground) }
.size strong { font-size: 2.25rem; line-height: 1.25; letter-spacing: -0.02em }
.pool:not(.gap) .size strong { color: var(--foreground) }
.sum, .standing .muted { font-size: 0.85rem }
.standing { margin-top: 0.6rem; padding-top: 0.6rem; border-top: 1px solid var(--border) }
.standing > :first-child { display: flex; flex-wrap: wrap; align-items: center; gap: 0 0.4rem }
.standing :global(svg) { width: 1rem; height: 1rem }
.shift { display: inline-block }

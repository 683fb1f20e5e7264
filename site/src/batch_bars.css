ol { display: grid; gap: 0.9rem; margin: 0; padding: 0 }
.link { align-self: start; justify-self: start }
.batch { display: grid; grid-template-columns: 12rem minmax(0, 1fr); gap: 0.25rem 1rem }
.batch b + small { display: block }
.cleared { --stage: color-mix(in srgb, var(--muted-foreground) 28%, transparent) }
.removed { --stage: repeating-linear-gradient(45deg, var(--muted-foreground) 0 2px, transparent 2px 4px) }

.bar { display: flex; gap: 2px; min-width: 1.5rem; height: 1rem; margin-block: 0.2rem; overflow: hidden; border-radius: 0.25rem }
.bar > span { min-width: 2px; background: var(--stage) }

.parts { display: flex; flex-wrap: wrap; gap: 0 1rem }
.parts > span::before {
  content: "";
  display: inline-block;
  width: 0.55rem;
  height: 0.55rem;
  margin-inline-end: 0.35rem;
  border-radius: 2px;
  background: var(--stage);
}

@media (width < 40rem) {
  .batch { grid-template-columns: minmax(0, 1fr) }
  .batch > :first-child { display: flex; align-items: baseline; justify-content: space-between }
}

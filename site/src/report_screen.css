.slots, .strikes { display: grid; gap: 0.75rem; margin: 0; padding: 0; list-style: none }
.strikes a { margin-inline-end: 0.25rem; font-weight: 600 }
.day-picker { flex-wrap: nowrap; --gap: 0.25rem }

.sheet { display: grid; grid-template-columns: minmax(0, 1fr) 20rem; gap: 1.5rem; align-items: start }

@media (width < 64rem) {
  .sheet { grid-template-columns: minmax(0, 1fr) }
}

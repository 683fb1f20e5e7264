.slot { display: flex; flex-wrap: wrap; align-items: center; gap: 0.75rem 1.5rem; padding: 1rem 1.25rem }
.slot.now { border-color: var(--primary) }
.about { flex: 1 1 13rem }
.about > * { margin: 0 }
h2 { display: flex; align-items: center; gap: 0.5rem; font-size: 1rem }

form { display: grid; grid-template-columns: minmax(0, 1fr) 5.5rem 6rem; gap: 0.5rem; align-items: start; flex: 0 1 22rem }
form > :global(button) { width: 100% }
form:not(.reported) > .count { grid-column: span 2 }
form > :global(:not(.count, button)) { grid-column: 1 / -1 }
input { width: 100%; text-align: end; font-variant-numeric: tabular-nums; font-weight: 600 }
input::placeholder { font-weight: normal }
.strike { display: block; overflow-wrap: anywhere }
h2 :global(a:not(:hover)) { color: inherit; text-decoration-color: var(--border) }

/* Beside two buttons, a small phone's field would show only a count's first digits. */
@media (width < 24rem) {
  form.reported { grid-template-columns: 1fr 1fr }
  form.reported > .count { grid-column: 1 / -1 }
}

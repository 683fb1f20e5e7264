.summary { display: grid; gap: 1rem }
.summary > .alert { margin: 0 }
.reminders { margin: 0; padding: 0; list-style: none }

.first-steps { display: grid; gap: 0.75rem; max-width: 40rem; padding: 0; list-style: none; counter-reset: step }
.first-steps li { display: grid; grid-template-columns: auto 1fr; gap: 0 1rem; padding: 1rem 1.25rem }
.first-steps li::before {
  content: counter(step);
  counter-increment: step;
  grid-row: span 2;
  align-self: center;
  font-size: 1.5rem;
  font-weight: 600;
  color: var(--primary-text);
}
.first-steps a { font-weight: 600 }
.first-steps p { color: var(--muted-foreground) }

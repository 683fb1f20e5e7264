.slots { display: grid; gap: 0.75rem; margin: 0; padding: 0; list-style: none }
.day-picker { flex-wrap: nowrap; --gap: 0.25rem }

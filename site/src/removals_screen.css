.month-picker { flex-wrap: nowrap; --gap: 0.25rem }

/* A note, a reason or a name may be one long word. */
.text { display: grid; white-space: normal; overflow-wrap: anywhere }
.text > button { justify-self: start }

/* Otherwise a long note would squeeze the other columns to a few letters. */
@media (width >= 48rem) {
  .text { min-width: 5.25rem; padding-block: 0.15rem; line-height: 1.3 }
}

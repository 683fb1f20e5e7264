h2 { flex: 1 1 20rem }
small { max-width: 52rem }

/* A touch screen's buttons are larger, and four don't fit across a small phone. */
@media (width < 24rem) {
  .segmented { flex-wrap: wrap }
  .segmented > button { padding-inline: 0.5rem }
}

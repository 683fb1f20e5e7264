/* The two go side by side only if a shift's row fits in half of the window. */
.columns { --column-width: 27rem }

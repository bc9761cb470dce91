#wait { flex: 1; margin: 0; color: var(--muted-foreground); font-size: 0.75rem; line-height: 1.2; text-align: right; text-wrap: balance }

/* A narrow desk has no room for both these words and the buttons' own. */
@media (62rem < width <= 76rem) {
  .wide-only { display: none }
}

/* On a phone they go under the button, in a line that's kept for them, so that nothing moves. */
@media (max-width: 36rem) {
  #wait { order: 1; flex-basis: 100%; min-height: 1lh }
}

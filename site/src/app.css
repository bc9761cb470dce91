/* The valley takes whatever height the ladder and the notebook leave. */
main { position: relative; display: grid; grid-template: clamp(18rem, 100dvh - clamp(23rem, 29vw, 28rem), 38vw) auto / minmax(0, 1fr) }

header {
  position: absolute;
  inset: 0 0 auto;
  z-index: 2;
  display: flex;
  align-items: center;
  gap: 0.15rem;
  --muted-foreground: var(--foreground);
  padding: 0.7rem var(--gutter);
}

h1 { margin: 0 auto 0 0; font-size: 1.6rem; font-weight: 600; line-height: 1 }
h1 span { font-style: italic; font-weight: 400 }
.aim { flex: 1; margin: 0 1rem 0 1.5rem; font-size: 0.92rem; line-height: 1.25; opacity: 0.9 }

.desk {
  position: relative;
  display: grid;
  grid-template-columns: 5fr 6fr;
  gap: 1.1rem 2rem;
  width: min(100%, 92rem);
  margin-inline: auto;
  padding: 0.5rem var(--gutter) 1rem;
}

@media (max-width: 62rem) {
  main { grid-template-rows: clamp(16.5rem, 45vw, 24rem) auto }
  .desk { grid-template-columns: minmax(0, 1fr) }
}

@media (max-width: 48rem) {
  main { grid-template-rows: auto max(13.5rem, 42vw) auto }
  header { position: static; flex-wrap: wrap; padding-block: 0.5rem }
  h1 { font-size: 1.3rem }
  h1 span { display: block; font-size: 0.95rem }
  .aim { order: 1; flex-basis: 100%; margin: 0.3rem 0 0; font-size: 0.82rem }
}

/* The valley takes whatever height the header, the ladder and the notebook leave. */
main { display: grid; grid-template: auto clamp(15rem, 100dvh - clamp(26rem, 29vw + 3rem, 31rem), 38vw - 3rem) auto / minmax(0, 1fr) }

header {
  position: relative;
  z-index: 2;
  display: flex;
  align-items: center;
  gap: 0.15rem;
  --muted-foreground: var(--foreground);
  min-height: 3rem;
  padding: 0.65rem var(--gutter) 0;
}

h1 { margin: 0 auto 0 0; font-size: 1.6rem; font-weight: 600; line-height: 1 }
h1 span { font-style: italic; font-weight: 400 }
.aim { flex: 1; margin: 0 1rem 0 1.5rem; font-size: 0.92rem; line-height: 1.25; opacity: 0.9 }

.desk {
  position: relative;
  display: grid;
  grid-template-columns: 5fr 6fr;
  gap: 1.1rem 2rem;
  width: min(100%, 92rem);
  margin-inline: auto;
  padding: 0.5rem var(--gutter) 1rem;
}

@media (max-width: 62rem) {
  main { grid-template-rows: auto clamp(13.5rem, 45vw - 3rem, 21rem) auto }
  .desk { grid-template-columns: minmax(0, 1fr) }
}

@media (max-width: 48rem) {
  main { grid-template-rows: auto max(13.5rem, 42vw) auto }
  header { flex-wrap: wrap; padding-block: 0.5rem; background: var(--background) }
  h1 { font-size: 1.3rem }
  h1 span { display: block; font-size: 0.95rem }
  .aim { order: 1; flex-basis: 100%; margin: 0.3rem 0 0; font-size: 0.82rem }
}

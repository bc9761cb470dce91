.waves { position: absolute; top: 12%; width: 100%; height: 24%; fill: none; animation: dawn 2.5s }

.waves path {
  stroke: var(--voice);
  stroke-width: 2;
  vector-effect: non-scaling-stroke;
  opacity: 0.8;
  animation: vibrate ease-in-out infinite alternate;
}

/* This lies over the lake. In the lowest valley, there's just 3.6rem below the herders' names. */
.outcome {
  position: absolute;
  bottom: 100%;
  left: 53%;
  translate: -50%;
  display: flex;
  flex-wrap: wrap;
  align-items: center;
  justify-content: space-between;
  gap: 0.5rem 1.5rem;
  width: max-content;
  padding: 0.2rem 1.1rem;
  border: 1px solid #ffd16688;
  border-radius: 0.8rem;
  background: #10152be8;
  box-shadow: 0 0 2.5rem #ffb84d33;
  animation: dawn 1s;
}

.words { display: flex; flex-wrap: wrap; align-items: center; gap: inherit }
h2 { margin: 0; color: var(--gold); font-size: 1.35rem; line-height: 1.15 }
p { margin: 0; font-size: 0.88rem; line-height: 1.3 }
.stars { margin: 0; padding: 0; color: var(--muted-foreground); font-size: 0.72rem; line-height: 1.3; list-style: none }
.stars li { display: flex; align-items: center; gap: 0.25rem }
.stars :global(svg) { width: 0.8rem; height: 0.8rem }
.earned { color: var(--gold) }
.earned :global(svg) { fill: currentColor }
.hidden-phrase { display: grid; grid-template-columns: 6rem 3.8rem; align-items: center; gap: 0.2rem; padding: 0; color: var(--wood) }
small { color: var(--muted-foreground); font-size: 0.7rem; line-height: 1.2 }

@keyframes dawn { from { opacity: 0 } }
@keyframes vibrate { to { scale: 1 -1 } }

/* On a narrow desk, it has to fit between the player and Skip ahead. */
@media (62rem < width <= 76rem) {
  .outcome { left: 51.5%; column-gap: 0.8rem; padding-inline: 0.8rem }
  .hidden-phrase { grid-template-columns: auto; justify-items: center; gap: 0 }
  .hidden-phrase :global(svg) { width: 4.6rem }
  small { font-size: 0.65rem }
}

/* With no room on the lake, it goes below the ladder, which mustn't move under a finger. That may
   be out of sight, so its heading stays on the lake, between the player and Skip ahead. */
@media (max-width: 62rem) {
  .outcome { position: static; translate: none; width: auto; padding-block: 0.7rem }

  h2 {
    position: absolute;
    right: max(8.2rem, 33%);
    bottom: calc(100% + 0.2rem);
    max-width: 33%;
    padding: 0.15rem 0.4rem;
    border-radius: 0.5rem;
    background: #10152be8;
    font-size: clamp(0.9rem, 3.6vw, 1.35rem);
    text-align: center;
    text-wrap: balance;
  }
}

@media (prefers-reduced-motion: reduce) {
  .waves path { animation: none }
}

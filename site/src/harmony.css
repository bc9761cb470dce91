.waves { position: absolute; top: 12%; width: 100%; height: 24%; fill: none; animation: dawn 2.5s }

.waves path {
  stroke: var(--voice);
  stroke-width: 2;
  vector-effect: non-scaling-stroke;
  opacity: 0.8;
  animation: vibrate ease-in-out infinite alternate;
}

/* This lies over the lake. In the lowest valley, there's just 3.6rem below the herders' names. */
.outcome {
  position: absolute;
  bottom: 100%;
  left: 53%;
  translate: -50%;
  display: flex;
  flex-wrap: wrap;
  align-items: center;
  justify-content: space-between;
  gap: 0.5rem 1.5rem;
  width: max-content;
  padding: 0.2rem 1.1rem;
  border: 1px solid #ffd16688;
  border-radius: 0.8rem;
  background: #10152be8;
  box-shadow: 0 0 2.5rem #ffb84d33;
  animation: dawn 1s;
}

h2 { margin: 0; color: var(--gold); font-size: 1.35rem; line-height: 1.15 }
p { margin: 0; font-size: 0.88rem; line-height: 1.3 }
.hidden-phrase { display: grid; grid-template-columns: 6rem 3.8rem; align-items: center; gap: 0.2rem; padding: 0; color: var(--wood) }
small { color: var(--muted-foreground); font-size: 0.7rem; line-height: 1.2 }

@keyframes dawn { from { opacity: 0 } }
@keyframes vibrate { to { scale: 1 -1 } }

@media (max-width: 62rem) {
  .outcome { position: static; translate: none; width: auto; padding-block: 0.7rem }
}

@media (prefers-reduced-motion: reduce) {
  .waves path { animation: none }
}

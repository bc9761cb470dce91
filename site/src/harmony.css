.waves { position: absolute; top: 12%; width: 100%; height: 24%; fill: none; animation: dawn 2.5s }

.waves path {
  stroke: var(--voice);
  stroke-width: 2;
  vector-effect: non-scaling-stroke;
  opacity: 0.8;
  animation: vibrate ease-in-out infinite alternate;
}

.outcome {
  position: absolute;
  bottom: calc(100% + 0.3rem);
  left: 56%;
  translate: -50%;
  display: flex;
  flex-wrap: wrap;
  align-items: center;
  justify-content: space-between;
  gap: 0.5rem 1.5rem;
  width: max-content;
  padding: 0.45rem 1.1rem;
  border: 1px solid #ffd16688;
  border-radius: 0.8rem;
  background: #10152be8;
  box-shadow: 0 0 2.5rem #ffb84d33;
  animation: dawn 1s;
}

h2 { margin: 0; color: var(--gold); font-size: 1.45rem }
p { margin: 0; font-size: 0.88rem }
.hidden-phrase { display: grid; width: 6.6rem; padding: 0; color: var(--wood); text-align: center }
small { color: var(--muted-foreground); font-size: 0.7rem }

@keyframes dawn { from { opacity: 0 } }
@keyframes vibrate { to { scale: 1 -1 } }

@media (max-width: 62rem) {
  .outcome { position: static; translate: none; width: auto; padding-block: 0.7rem }
}

@media (prefers-reduced-motion: reduce) {
  .waves path { animation: none }
}

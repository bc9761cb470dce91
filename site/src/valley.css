/* Only the sky reaches up behind the header. */
.valley { --sky-above: 6rem; position: relative; overflow-x: clip; clip-path: inset(calc(-1 * var(--sky-above)) 0 0); container-type: size }

.player { position: absolute; left: 0; bottom: -1px; width: min(92cqh, 44cqw); color: #d9453c }

.pasture {
  position: absolute;
  display: grid;
  justify-items: center;
  width: clamp(2.4rem, 5.4cqw, 7rem);
  translate: -50% -92%;
  color: var(--voice);
}

.pasture > span { position: absolute; top: 100%; font-size: 0.8rem; font-weight: 600; text-shadow: 0 1px 3px #10152b, 0 0 8px #10152b }

.bubble {
  position: absolute;
  bottom: calc(100% + 0.15rem);
  width: clamp(4.6rem, min(11cqw, 40cqh), 12rem);
  padding: 0.25rem;
  border: 1px solid;
  border-radius: 0.7rem;
  background: #10152bdd;
  animation: appear 0.3s;
}

.ring { fill: none; stroke: currentColor; stroke-width: 5; opacity: 0; animation: spread 1.5s ease-out infinite }
.ring:nth-child(2) { animation-delay: 0.5s }
.ring:nth-child(3) { animation-delay: 1s }
.player .ring { stroke: #fff0c8; stroke-width: 2 }
.player, .pasture > svg { overflow: visible }

/* A fire has to fit above the highest summit, which is 18% of the way down. */
.beacon { position: absolute; width: clamp(1rem, min(1.9cqw, 12cqh), 2.2rem); translate: -50% -84%; animation: appear 0.6s }
.beacon svg { position: relative; display: block; width: 100%; transform-origin: bottom; animation: flicker 0.5s infinite alternate }

.beacon::before {
  content: "";
  position: absolute;
  inset: -210% -330%;
  background: radial-gradient(closest-side, #ffe9a3aa, #ffc45c33 45%, transparent);
}

.wavefront {
  position: absolute;
  top: 14%;
  width: 9%;
  height: 76%;
  translate: -100%;
  border-right: 2px solid #fff3d0bb;
  border-radius: 50%;
  box-shadow: inset -1.2rem 0 1.2rem -1rem #fff3d088;
}

.skip { position: absolute; right: var(--gutter); bottom: 0.4rem }

@keyframes appear { from { opacity: 0; scale: 0.6 } }
@keyframes spread { from { opacity: 0.9; scale: 0.1 } }
@keyframes flicker { to { transform: scale(0.9, 1.12) skewX(5deg) } }

@media (prefers-reduced-motion: reduce) {
  .bubble, .ring, .beacon, .beacon svg { animation: none }
  .wavefront { display: none }
}

.sky, .night, .land { position: absolute; inset: 0; width: 100%; height: 100% }

/* The sky stops short of the bottom, or it would show as a hairline under the lake. */
.sky, .night { top: calc(-1 * var(--sky-above)); height: calc(100% + var(--sky-above) - 2px) }
.sky { background: linear-gradient(#36407f 3rem, #8a6aa8 calc(100% - 80cqh), #f0a08e calc(100% - 56cqh), #ffd9a0 calc(100% - 38cqh)) }
.night { box-sizing: border-box; padding-top: var(--sky-above); background: linear-gradient(#070b22 3rem, #161d4a calc(100% - 67cqh), #3a3673 calc(100% - 35cqh)); fill: #eef1ff }

.moon {
  position: absolute;
  left: 8%;
  width: 1.9rem;
  aspect-ratio: 1;
  border-radius: 50%;
  background: #fff4dc;
  box-shadow: inset -5px -3px 0 #e9d8c4, 0 0 2.5rem #fff4dc88;
}

.blaze { opacity: 0; transition: opacity 0.9s }
.lit > .blaze { opacity: 1 }
.shade { fill: #1c1a4e; transition: fill 0.9s }
.lit > .shade { fill: #6b2410 }
.ripples { stroke: #cdd5ff; stroke-opacity: 0.16; stroke-width: 1.5 }

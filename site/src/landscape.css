.sky, .night, .land { position: absolute; inset: 0; width: 100%; height: 100% }
.sky { background: linear-gradient(#36407f, #8a6aa8 24%, #f0a08e 46%, #ffd9a0 62%) }
.night { background: linear-gradient(#070b22, #161d4a 35%, #3a3673 65%); fill: #eef1ff }

.moon {
  position: absolute;
  left: 8%;
  width: 1.9rem;
  aspect-ratio: 1;
  border-radius: 50%;
  background: #fff4dc;
  box-shadow: inset -5px -3px 0 #e9d8c4, 0 0 2.5rem #fff4dc88;
}

.blaze { opacity: 0; transition: opacity 0.9s }
.lit > .blaze { opacity: 1 }
.shade { fill: #1c1a4e; transition: fill 0.9s }
.lit > .shade { fill: #6b2410 }
.ripples { stroke: #cdd5ff; stroke-opacity: 0.16; stroke-width: 1.5 }

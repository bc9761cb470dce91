.sketch { display: block; width: 100%; height: auto; fill: currentColor }
.rungs { stroke: #fff; stroke-opacity: 0.08 }
.slur { stroke: currentColor; stroke-opacity: 0.4 }
text { font-size: 9.5px; font-weight: 400; letter-spacing: -0.5px; text-anchor: middle; fill: var(--foreground) }

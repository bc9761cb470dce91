.sketch { display: block; width: 100%; height: auto; fill: currentColor }
.rungs, .beats { stroke: #fff; stroke-opacity: 0.08 }
.beats { stroke-width: 0.6 }
.notches { stroke: #0c1023; stroke-width: 1.6 }
.slur { stroke: currentColor; stroke-opacity: 0.4 }
text { font-size: 9.5px; font-weight: 400; letter-spacing: -0.5px; text-anchor: middle; fill: var(--foreground) }

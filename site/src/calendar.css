.evenings { display: grid; grid-template-columns: repeat(10, minmax(0, 1fr)); gap: 3px }
.evenings button { display: grid; align-content: center; justify-items: center; gap: 0; min-width: 0; min-height: 2rem; padding: 0; border-radius: 0.35rem; background: var(--background); font-size: 0.8rem; justify-content: center; text-align: center }
.evenings button.begun { background: #3d4a8a; line-height: 1.1 }
.evenings button:hover { background: var(--accent) }
.evenings button.won { background: var(--gold); color: #33200a; font-weight: 700 }
.evenings [aria-current="true"] { box-shadow: 0 0 0 2px var(--foreground) }

.total { display: flex; align-items: center; gap: 0.3rem; margin: 0 0 0.5rem; color: var(--gold); font-weight: 600 }
.total :global(svg), .earned { fill: currentColor }
.stars { display: flex }
.stars :global(svg) { width: min(0.7rem, 2.2vw); height: min(0.7rem, 2.2vw) }
.missed { opacity: 0.35 }
.figure { color: var(--gold); font-size: 0.72rem; font-weight: 600 }

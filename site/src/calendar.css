.evenings { display: grid; grid-template-columns: repeat(10, minmax(0, 1fr)); gap: 3px }
.evenings button { min-height: 2rem; padding: 0; border-radius: 0.35rem; background: var(--background); font-size: 0.8rem; justify-content: center; text-align: center }
.evenings button:hover { background: var(--accent) }
.evenings button.won { background: var(--gold); color: #33200a; font-weight: 700 }
.evenings [aria-current="true"] { box-shadow: 0 0 0 2px var(--foreground) }

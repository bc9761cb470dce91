#ladder {
  position: relative;
  display: grid;
  grid-template-columns: 3.4rem 1fr;
  gap: 0.4rem;
  height: 15.2rem;
  border-radius: 0.5rem;
  touch-action: none;
  user-select: none;
  -webkit-user-select: none;
}

.pads, .roll { display: grid; grid-template-rows: repeat(9, minmax(0, 1fr)); min-height: 0 }

.pad {
  display: flex;
  align-items: center;
  justify-content: space-between;
  min-height: 0;
  margin: 1px 0;
  padding: 0 0.5rem;
  border-radius: 0.35rem;
  background: var(--accent);
  font-size: 0.85rem;
}

.letter { font-size: 0.7rem; opacity: 0.7 }
.pad:hover { background: #3b4781 }
.pad.held { background: var(--gold); color: #33200a }

.roll {
  grid-template-columns: repeat(12, minmax(0, 1fr));
  margin: 0;
  padding: 0;
  border-radius: 0.5rem;
  background:
    linear-gradient(transparent calc(50% - 1px), #3a4578 0 50%, transparent 0) 0 0 / 100% calc(100% / 9),
    linear-gradient(90deg, transparent 50%, #ffffff07 0) 0 0 / calc(100% / 6) 100%,
    var(--card);
  cursor: pointer;
}

.bar {
  z-index: 1;
  display: grid;
  place-content: center;
  margin: 2px;
  border-radius: 1rem;
  background: linear-gradient(#f4cd92, #dea45a);
  color: #33200a;
  font-size: 0.8rem;
  font-weight: 700;
  cursor: move;
}

.bar[aria-current="true"] { box-shadow: 0 0 0 2px var(--card), 0 0 0 3.5px var(--foreground) }

.overlay { position: absolute; inset: 0 0 0 3.8rem; pointer-events: none }
.tracing { display: grid; grid-template: repeat(9, minmax(0, 1fr)) / repeat(12, minmax(0, 1fr)); color: var(--voice) }
.traced { position: relative; display: flex; align-items: center; padding-left: 0.6rem; border-radius: 1rem; background: #181f3c44; font-size: 0.7rem }

/* The outline lies over the player's notes, which shrink to fit inside it. */
.traced::after { content: ""; position: absolute; inset: 0; z-index: 2; border: 2.5px solid; border-radius: inherit; box-shadow: 0 0 0 1.5px var(--card), inset 0 0 0 1.5px var(--card) }
#ladder:has(.tracing) .bar { margin: 4px; box-shadow: none }
#ladder:has(.tracing) .bar[aria-current="true"] { outline: 1.5px solid var(--foreground); outline-offset: 6.5px }

.playhead { height: 100%; border-right: 2px solid var(--gold); background: linear-gradient(90deg, transparent, #ffd16622) }

.invitation {
  position: absolute;
  top: 50%;
  left: calc(50% + 1.9rem);
  translate: -50% -50%;
  display: grid;
  margin: 0;
  padding: 0.7rem 1.2rem;
  border-radius: 0.6rem;
  background: var(--background);
  color: var(--muted-foreground);
  text-align: center;
  white-space: nowrap;
  pointer-events: none;
}

.invitation strong { color: var(--foreground) }

@media (pointer: coarse) {
  #ladder { height: 18rem }
  .letter { display: none }
}

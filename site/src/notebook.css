ul { display: grid; gap: 0.25rem; min-height: 18rem; margin: 0; padding: 0 }

.entry {
  display: grid;
  grid-template-columns: 12.5rem minmax(0, 1fr);
  align-items: center;
  gap: 0.2rem 0.5rem;
  padding: 0.2rem 0.3rem 0.2rem 0.7rem;
  border-radius: 0.55rem;
  background: var(--card);
}

.pleased { background: linear-gradient(90deg, #5a431f, var(--card) 45%) }

.who { display: grid; grid-template-columns: auto 1fr auto; align-items: center; gap: 0.2rem 0.4rem }
h3 { margin: 0; color: var(--voice); font-size: 1.05rem; line-height: 1.2 }
.name { min-height: 0; margin: -5px -7px; padding: 5px 7px; color: inherit; font: inherit; text-decoration: underline dotted; text-underline-offset: 0.15em }
.name:hover { text-decoration-style: solid }

/* The name's padding reaches over its neighbors, to be easier to press, so its ring goes inside. */
.name:focus-visible { outline-offset: -5px }

.verdict { display: flex; align-items: center; gap: 0.15rem; color: var(--muted-foreground); font-size: 0.78rem; font-style: italic }
.pleased .verdict { color: var(--gold); font-style: normal; font-weight: 600 }
.hint { min-height: 0; margin: -0.3rem; padding: 0.3rem; font-size: 0.78rem }
.naming { font-size: 0.72rem; white-space: nowrap }
.naming-right { color: var(--gold) }
.naming-wrong { color: var(--ember) }

.thinking { grid-area: 2 / 1 / 3 / -1; display: flex; align-items: end; justify-content: space-between; gap: 0.25rem; font-size: 0.78rem; line-height: 1.15 }
.thinking p { margin: 0 }
.about { color: var(--muted-foreground) }
.revealed { align-items: start }
.fallen { color: var(--ember) }

/* Both words take the same room, so that nothing moves as the call is shaped. */
.check { position: relative; flex: none; width: 2.6rem; border: 1px solid var(--muted-foreground); border-radius: 1rem; color: var(--muted-foreground); font-size: 0.68rem; line-height: 1.2; text-align: center }
.met { border-color: var(--voice); background: var(--voice); color: var(--background); font-weight: 700 }

.answers { display: grid; grid-template-columns: repeat(4, minmax(0, 1fr)); gap: 0.25rem; color: var(--voice) }

/* Only a tap on the button itself takes a hint, so it fills all the room that's around it. */
@media (pointer: coarse) {
  .hint { margin: -0.4rem -0.5rem -0.2rem -0.9rem; padding: 0.4rem 0.5rem 0.2rem 0.9rem }
}

@media (pointer: coarse) and (max-width: 40rem) {
  .hint { margin-top: -0.7rem; padding-top: 0.7rem }
}

@media (max-width: 40rem) {
  .entry { grid-template-columns: minmax(0, 1fr); padding: 0.5rem }
}

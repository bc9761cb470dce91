.herder-card { width: 74rem; max-width: calc(100vw - 1rem); max-height: calc(100dvh - 1rem); padding: 0 clamp(0.7rem, 2vw, 1.4rem) 1rem; scroll-padding-top: 4rem }

/* A phone has no Escape, so Close stays in reach as the card scrolls. */
header { position: sticky; top: 0; z-index: 1; display: flex; align-items: center; gap: 0.8rem; margin: 0; padding-block: 0.7rem 0.4rem; background: var(--popover) }
header p { flex: 1; margin: 0; color: var(--muted-foreground); font-size: 0.87rem }
h2 { flex: none; margin: 0; color: var(--voice); font-size: 1.5rem }
h3 { margin: 0 0 0.3rem; font-size: 1.05rem }
h4 { margin: 0 0.4rem; color: var(--gold); font-size: 0.8rem }
ul { margin: 0; padding: 0; list-style: none }

.sides { display: grid; grid-template-columns: minmax(0, 2fr) minmax(0, 3fr); gap: 1rem 1.5rem }
.evidence { display: grid; align-content: start; gap: 0.8rem }
.large { display: grid; grid-template-columns: repeat(2, minmax(0, 1fr)); gap: 0.4rem; color: var(--voice) }
.calls { display: grid; grid-template-columns: repeat(auto-fill, minmax(8rem, 1fr)); gap: 0.4rem }
.calls li { position: relative; padding: 0.15rem 0.3rem; border-radius: 0.4rem; background: #0c1023; color: var(--wood) }
.calls small { display: block; color: var(--muted-foreground); font-size: 0.72rem }
.lit-calls h3 { color: var(--gold) }
.none, .advice { margin: 0 0 0.3rem; color: var(--muted-foreground); font-size: 0.85rem }

.groups { columns: 17rem 2; column-gap: 0.6rem; font-size: 0.85rem }
.group { padding: 0.25rem 0.2rem; border: 1px solid transparent; border-radius: 0.55rem; break-inside: avoid }
.hinted { border-color: var(--gold); background: #ffd16610 }

.taste { display: grid; grid-template-columns: minmax(0, 1fr) auto; border-radius: 0.4rem }
.taste button { display: flex; align-items: center; justify-content: start; gap: 0.4rem; min-height: 1.85rem; padding: 0.1rem 0.4rem; border-radius: 0.4rem; font: inherit; line-height: 1.2; text-align: start; white-space: normal }
.taste button:not([aria-disabled="true"]):hover { background: #ffffff18 }
.taste :global(svg) { flex: none; color: var(--muted-foreground) }
.pick[aria-disabled="true"] { opacity: 1 }
.cross[aria-disabled="true"] { opacity: 0.25 }
.guessed { background: var(--accent); box-shadow: inset 0 0 0 1px var(--voice) }
.guessed .pick, .guessed .pick :global(svg) { color: var(--voice) }
.crossed .wish { color: var(--muted-foreground); text-decoration: line-through }
.ruled-out { background: #ff8f8014 }
.ruled-out .wish { color: var(--muted-foreground) }
.ruled-out :global(svg), .reason { color: var(--ember) }
.ruled-out .cross { display: none }
.reason { display: block; font-size: 0.72rem }

@media (pointer: coarse) {
  .taste button { min-width: 2.5rem; min-height: 2.5rem }
  .taste .cross { justify-content: center }
}

@media (max-width: 48rem) {
  .sides { grid-template-columns: minmax(0, 1fr) }
}

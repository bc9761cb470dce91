@import "stet/look";

@palette { color: #f2b84b }

.dark {
  --background: #10152b;
  --foreground: #f6f0e4;
  --card: #181f3c;
  --popover: #1b2344;
  --muted-foreground: #a9b1d3;
  --secondary: #2b3563;
  --accent: #2b3563;
  --border: #2d3763;
  --gold: #ffd166;
  --ember: #ff9d8f;
  --wood: #eab873;
  --gutter: clamp(0.75rem, 2vw, 1.5rem);
  --font-heading: "Iowan Old Style", "Palatino Linotype", Palatino, Georgia, "Liberation Serif", serif;
}

/* Each herder keeps one color, on the mountain and in the notebook. */
.alp-vreni { --voice: #8fe3b0 }
.alp-ueli { --voice: #8fd0ff }
.alp-ladina { --voice: #ffa9c6 }
.alp-sepp { --voice: #dbe880 }
.alp-odile { --voice: #cdb4ff }

h2, h3 { font-family: var(--font-heading) }

.panel { display: grid; align-content: start; gap: 0.55rem; min-width: 0; --gap: 0.25rem }
.panel > header { display: flex; flex-wrap: wrap; align-items: baseline; justify-content: space-between; gap: 0 1rem }
.panel > header h2 { margin: 0; font-size: 1.2rem }
.panel > header p { margin: 0; color: var(--muted-foreground); font-size: 0.85rem }

/* These words change during play. They take no height, so that wrapping them moves nothing below. */
.panel > .steady { flex-wrap: nowrap }
.panel > .steady h2 { flex: none }
.panel > .steady p { align-self: center; margin-block: -1rem; line-height: 1.1; text-align: right }

/* A button that holds a sketch of a phrase. */
.tile { display: grid; place-items: center; aspect-ratio: 126 / 60; min-height: 0; padding: 0; border-radius: 0.4rem; background: #0c1023; color: inherit }
.tile:hover { background: var(--accent) }
.tile[aria-current="true"] { box-shadow: inset 0 0 0 1px }

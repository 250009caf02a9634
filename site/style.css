@import "stet/look";

@palette { color: #86295c; gray: warm }

:root {
  --font-heading: "Iowan Old Style", "Palatino Linotype", Palatino, Georgia, "Liberation Serif", serif;
  --font-size: 1rem;
  --radius: 0.75rem;
  --spacing: 4.5px;
  --gold: #dcb866;

  /* A parcel's paper, and the same with a ribbon tied both ways. */
  --paper: #a3203f;
  --ribbon: transparent calc(50% - 0.25em), #f3dc9b 0 calc(50% + 0.25em), transparent 0;
  --wrapping: linear-gradient(90deg, var(--ribbon)), linear-gradient(var(--ribbon)), var(--paper);
}

/* A name, a charm or a thing can be one word that's wider than a phone. */
body { overflow-wrap: anywhere }

h1, h2, h3 { font-family: var(--font-heading); letter-spacing: -0.01em }
h1 { font-size: 2.2rem }
h2 { font-size: 1.6rem }
h3 { font-size: 1.25rem }
.full-width { max-width: none }
.columns { --column-width: 20rem; column-gap: 3rem }

/* The header stays one row, in which the game's name wraps and a person's is shortened. */
.brand { font: 600 clamp(1rem, 4.5vw, 1.2rem) / 1.1 var(--font-heading); white-space: normal }
.shell > header > .row { flex-wrap: nowrap; gap: 0.25rem }
.own-name { max-width: 25vw; overflow: hidden; text-overflow: ellipsis }

/* A table's cells wrap, so that it needn't scroll, but a long one doesn't break a short charm. */
.shell td { min-width: 5rem; white-space: normal }
.shell td .tag { width: max-content; max-width: max(9rem, 18vw) }

/* The lining of a jewelry box, which is dark in either theme. Use it with the class `dark`. */
.velvet {
  display: grid;
  grid-template-columns: minmax(0, 1fr);
  gap: 1rem;
  padding: 1.25rem;
  border-radius: calc(var(--radius) * 1.5);
  background: radial-gradient(ellipse at 50% 0, #5c2147, #2b1025 85%);
  box-shadow: inset 0 0 0 1px #dcb86640;
  color: #f8ecdd;
  --muted-foreground: #d9c0ce;
  --primary: var(--gold);
  --primary-foreground: #2b1025;
}

.velvet > :is(h1, h2) { margin: 0 }
.centered { justify-items: center; padding-block: 2.5rem; text-align: center }

.sign-in { width: 100%; max-width: 24rem; margin-inline: auto }
.signed-out { visibility: hidden }
.sign-in-again { width: 26rem; border: 0; background: none; box-shadow: none }
.sign-in-again[open] { display: grid; gap: 1rem }
.sign-in-again > .row { order: -1 }
.sign-in-again::backdrop { background: var(--background) }
fieldset[name=code] { display: contents }

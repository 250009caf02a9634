.chain { display: flex; flex-wrap: wrap; gap: 1.1rem 0; margin: 0; padding: 0; list-style: none }

.chain-link {
  display: flex;
  flex: 1 1 var(--link-width, clamp(5.5rem, 20vw, 7.5rem));
  flex-direction: column;
  align-items: center;
  gap: 0.55rem;
  max-width: 100%;
  margin: 0;
  padding: 0.5rem 0.25rem 0;

  /* Tiled from its edge, the chain always ends between two links, and so meets the next. */
  background: url(/chain.svg) left top / 24px 14px round no-repeat;
  text-align: center;
}

/* A charm widens its link, and only wraps when the whole chain is too narrow for it. */
.chain-link > :global(*) { max-width: 100% }
.chain-link :global(small) { font-size: clamp(0.78rem, 2.5vw, 0.9rem); line-height: 1.3 }

.charm {
  position: relative;
  display: grid;
  place-items: center;
  width: max-content;
  min-width: 4em;
  max-width: 100%;
  min-height: 4em;
  margin-top: 1.2em;
  padding-inline: 0.6em;
  border: 0.18em solid var(--gold);
  background: radial-gradient(circle at 30% 20%, #ffffffb0, transparent 55%), var(--enamel);
  box-shadow: 0 0.3em 0.6em #0007, inset 0 -0.2em 0.4em #0003;
  color: #2b1025;
  font: 700 var(--charm-size, 1rem) var(--font-heading);
  transform-origin: 50% -1.2em;
}

/* The ring that it hangs by. */
.charm::before {
  content: "";
  position: absolute;
  bottom: 100%;
  left: calc(50% - 0.35em);
  box-sizing: border-box;
  width: 0.7em;
  height: 1.5em;
  border: 0.14em solid var(--gold);
  border-radius: 0.5em;
}

.shape-0 { border-radius: 50% }
.shape-1 { border-radius: 0.6em 0.6em 50% 50% }
.shape-2 { border-radius: 50% 50% 0.6em 0.6em }
.shape-3 { border-radius: 1.7em 0.4em }

.enamel-0 { --enamel: #f4b3bf }
.enamel-1 { --enamel: #a5dccb }
.enamel-2 { --enamel: #f5d98a }
.enamel-3 { --enamel: #aecbf2 }
.enamel-4 { --enamel: #d5b9ee }
.enamel-5 { --enamel: #f7bf98 }
.enamel-6 { --enamel: #cbe09e }

.new-charm { background: var(--gold); color: #2b1025; font-weight: 600 }

.parcel { border-width: 0.08em; border-radius: 0.3em; background: var(--wrapping) }

.parcel::after {
  content: "";
  position: absolute;
  top: -0.95em;
  left: calc(50% - 1.3em);
  width: 2.6em;
  height: 1.3em;
  background: url(/bow.svg) center / contain no-repeat;
}

.parcel-label { padding: 0.1em 0.4em; border-radius: 0.2em; background: #fff6dc; rotate: -5deg }

.jingling { box-shadow: 0 0 0 0.14em #fff6dc, 0 0 1.4em #ffd977b0 }

@media (prefers-reduced-motion: no-preference) {
  .jingling { animation: jingle 1.4s ease-out }
}

@keyframes jingle {
  15% { rotate: 14deg }
  35% { rotate: -10deg }
  55% { rotate: 6deg }
  75% { rotate: -3deg }
}

.tags { display: inline-flex; flex-wrap: wrap; gap: 0.25rem }

.tag {
  display: inline-block;
  padding: 0.1em 0.65em;
  border: 1px solid #b08a3a;
  border-radius: 1em;
  background: var(--enamel);
  color: #2b1025;
  font: 700 0.95rem / 1.35 var(--font-heading);
}

.wrapped-tag { display: inline-flex; align-items: center; gap: 0.3em; border-radius: 0.3em; background: var(--paper); color: #fff6dc }

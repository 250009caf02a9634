.bracelets {
  display: grid;
  grid-template-columns: repeat(auto-fill, minmax(min(19rem, 100%), 1fr));
  gap: 1.25rem;
  padding: 0;
  --link-width: 4rem;
  --charm-size: 0.9rem;
}

.bracelets > li { position: relative; align-content: space-between; margin: 0 }
.bracelets > li:hover { box-shadow: inset 0 0 0 2px var(--gold) }

/* The title's link covers its whole card. */
.bracelets a { color: inherit; text-decoration: none }
.bracelets a::after { content: ""; position: absolute; inset: 0; z-index: 1 }

.waiting-for { padding-block: 0.2rem }
.your-move { padding-inline: 0.8rem; border-radius: 1rem; background: var(--gold); color: #2b1025; font-weight: 600 }

.welcome { display: flex; flex-wrap: wrap; gap: 2rem; align-items: center; margin-top: 4vh }
.welcome > .velvet { flex: 1 1 24rem; padding: clamp(1.25rem, 5vw, 3.5rem); --link-width: 4rem; --charm-size: clamp(0.9rem, 2vw, 1.3rem) }
.welcome h1 { font-size: clamp(2.2rem, 5vw, 3.4rem); color: var(--gold) }
.welcome p { margin-bottom: 1rem; font-size: 1.15rem }

.how-to-play {
  display: grid;
  grid-template-columns: repeat(auto-fit, minmax(14rem, 1fr));
  gap: 2rem;
  margin-top: 3rem;
  padding: 0;
  list-style: none;
  color: var(--muted-foreground);
}

.how-to-play li { margin: 0; padding-top: 0.75rem; border-top: 2px solid var(--gold) }
.how-to-play h3 { margin-bottom: 0.25rem; color: var(--foreground) }

.things { display: flex; flex-wrap: wrap; gap: 0.5rem; padding: 0; list-style: none }

.things li {
  display: flex;
  align-items: center;
  min-height: 2.25rem;
  margin: 0;
  padding-inline: 0.75rem;
  border: 1px solid var(--border);
  border-radius: var(--radius);
  background: var(--card);
}

.things li > button { flex: none; color: var(--muted-foreground) }
.things li > button:last-child { margin-inline-end: -0.65rem }
.things li:has(form) { flex-basis: 100%; padding-block: 0.75rem }
.things form { flex: 1; min-width: 0 }

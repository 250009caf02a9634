.candidates { display: grid; grid-template-columns: repeat(3, 1fr); grid-auto-rows: 1fr; gap: 0.75rem }

@media (max-width: 40rem) {
  .candidates { grid-template-columns: repeat(2, 1fr); gap: 0.5rem }
}

.candidate {
  position: relative;
  display: grid;
  place-content: center;
  gap: 0.1rem;
  min-height: 4.5rem;
  padding: 0.6rem;
  border: 1px solid var(--border);
  border-radius: var(--radius);
  background: var(--card);
  text-align: center;
  overflow-wrap: anywhere;
}

.candidate strong { font: 700 1.25rem / 1.2 var(--font-heading) }

.target {
  border-color: #b08a3a;
  background: linear-gradient(140deg, #fbefc6, #e8c877);
  color: #2b1025;
  --muted-foreground: #2b1025;
}

.choice { min-height: 5.5rem; cursor: pointer }
.choice input { position: absolute; top: 0.5rem; inset-inline-start: 0.5rem; margin: 0 }
.choice:hover { border-color: var(--primary) }

.choice:has(:checked) {
  border-color: var(--primary);
  box-shadow: 0 0 0 1px var(--primary);
  background: color-mix(in srgb, var(--primary) 10%, var(--card));
}

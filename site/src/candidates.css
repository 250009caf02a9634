.candidates { display: grid; grid-template-columns: repeat(3, 1fr); gap: 0.75rem }

@media (max-width: 40rem) {
  .candidates { grid-template-columns: repeat(2, 1fr); gap: 0.5rem }
}

.candidate {
  position: relative;
  display: grid;
  place-content: center;
  gap: 0.1rem;
  min-height: 4.5rem;
  padding: 0.6rem;
  border: 1px solid var(--border);
  border-radius: var(--radius);
  background: var(--card);
  text-align: center;
}

.candidate strong { font: 700 clamp(1.05rem, 3.5vw, 1.25rem) / 1.2 var(--font-heading) }

.earlier-years { color: inherit; font-style: italic }

.target {
  border-color: #b08a3a;
  background: linear-gradient(140deg, #fbefc6, #e8c877);
  color: #2b1025;
  --muted-foreground: #2b1025;
}

.choice { cursor: pointer }
.choice input { position: absolute; inset: 0; width: 100%; height: 100%; margin: 0; opacity: 0 }
.choice:has(:focus-visible) { outline: 2px solid var(--ring); outline-offset: 2px }
.choice:hover { border-color: var(--primary) }

.choice:has(:checked) {
  border-color: var(--primary);
  border-width: 3px;
  background: var(--primary);
  color: var(--primary-foreground);
}

.step { display: flex; flex-wrap: wrap; gap: 0.5rem 1rem; align-items: center }
h3 { margin: 0 }
.step label { font: inherit }
.step input { width: 13rem; font: 700 1.2rem var(--font-heading) }
.problem { color: #ffb8ad; font-weight: 600 }
.blank { opacity: 0.35 }

/* A clue that's been begun stays in view while the giver scrolls along a long bracelet. */
.begun { position: sticky; bottom: 0.5rem }

.summary {
  padding: 0.6rem 0.9rem;
  border: 1px solid #dcb86640;
  border-radius: var(--radius);
  background: #220c1d;
}

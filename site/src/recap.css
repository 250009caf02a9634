.medal { color: #2b1025; font-weight: 600 }
.medal-golden { background: linear-gradient(140deg, #fbefc6, #e2bb5a) }
.medal-silver { background: linear-gradient(140deg, #f1f3f6, #bfc6cf) }
.medal-tarnished { background: #5f584e; color: #fff }

.story {
  padding-inline-start: 0.9rem;
  border-inline-start: 3px solid var(--gold);
  font: italic 1.15rem var(--font-heading);
}

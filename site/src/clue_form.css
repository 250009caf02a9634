.step { display: flex; flex-wrap: wrap; gap: 0.5rem 1rem; align-items: center }
.step label { font: inherit }
.step input { width: 13rem; font: 700 1.2rem var(--font-heading) }
.problem { color: #ffb8ad; font-weight: 600 }
.blank { opacity: 0.35 }
.summary { padding-top: 1rem; border-top: 1px solid #dcb86640 }

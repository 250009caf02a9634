li { flex-wrap: nowrap; align-items: center; gap: 0.5rem }
.player-name { flex: 1; min-width: 0 }
.parting { margin-top: 1.5rem; padding-top: 1.5rem; border-top: 1px solid var(--border) }

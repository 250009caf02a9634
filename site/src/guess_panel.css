.clue { align-content: center; --link-width: 5rem; --charm-size: clamp(1.05rem, 2vw, 1.4rem) }
.meanings { padding-inline: 0.25rem }
.left-out { margin: 0; text-align: center }
.guessers .badge { max-width: 100%; white-space: normal }

/* Everything is styled as it ends up, which is all that someone who wants less motion sees. */
.unwrapping { gap: 0.5rem; overflow: hidden; text-align: center; --charm-size: clamp(1rem, 4vw, 1.3rem) }
.unwrapping h3 { margin: 0 }
.unwrapping button { justify-self: center }

.gift { position: relative; font-size: var(--charm-size) }
.present { transform-origin: top }
.paper { position: absolute; top: 1.2em; left: calc(50% - 2.1em); width: 4.2em; height: 4em; transform-origin: 50% -1.2em }
.box, .lid { position: absolute; border-radius: 0.25em; background: linear-gradient(90deg, var(--ribbon)), var(--paper); box-shadow: 0 0.2em 0.4em #0007 }
.box { inset: 0.6em 0.1em 0; translate: -7em 0.9em; rotate: -14deg; scale: 0.6 }
.lid { inset: 0 -0.1em 2.9em; translate: 7em 3em; rotate: 18deg; scale: 0.6 }

.lid::after {
  content: "";
  position: absolute;
  inset: -1em 0 auto;
  height: 1.3em;
  background: url(/bow.svg) center / contain no-repeat;
}

.spark { position: absolute; top: 3em; left: calc(50% - 0.2em); width: 0.4em; height: 0.4em; background: var(--gold); opacity: 0 }
.spark:nth-child(even) { border-radius: 50%; background: #f4b3bf }

@media (prefers-reduced-motion: no-preference) {
  .paper { animation: rattle 1s 0.4s ease-in-out }
  .box, .lid { animation: fall-open 0.7s 1.4s ease-out backwards }
  .present { animation: swing-out 1.6s 1.4s ease-out backwards }
  .spark { animation: burst 1.3s 1.5s ease-out }
  .unwrapping h3 { animation: appear 0.6s 1.9s backwards }
}

@keyframes rattle {
  20%, 60% { rotate: 9deg }
  40%, 80% { rotate: -9deg }
}

@keyframes fall-open {
  from { translate: 0; rotate: 0deg; scale: 1 }
}

@keyframes swing-out {
  from { scale: 0 }
  25% { scale: 1.15; rotate: 12deg }
  45% { scale: 1; rotate: -8deg }
  70% { rotate: 4deg }
}

@keyframes burst {
  from, 60% { opacity: 1 }
  to { transform: translateY(6.5em) rotate(200deg) }
}

@keyframes appear {
  from { opacity: 0 }
}

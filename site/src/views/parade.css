.confetti { display: none }

@media (prefers-reduced-motion: no-preference) {
  .marching {
    animation: rock 0.5s ease-in-out infinite alternate, hop 0.25s ease-out infinite alternate;
  }

  .offbeat { animation-delay: -0.5s }

  .confetti {
    display: inline;
    transform-box: fill-box;
    transform-origin: center;
    animation: fall linear infinite;
    pointer-events: none;
  }
}

@keyframes rock {
  from { rotate: -1.4deg }
  to { rotate: 1.4deg }
}

@keyframes hop {
  to { translate: 0 -26px }
}

/* A piece is about a 120th of the stage's height, so this takes it past the bottom. */
@keyframes fall {
  to { translate: -600% 15000%; rotate: 900deg }
}

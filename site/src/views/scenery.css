/* The hills go by during a parade. Their shapes repeat every 4500 units. */
@media (prefers-reduced-motion: no-preference) {
  .hills { animation: pass 16s linear infinite paused }
  .hills.passing { animation-play-state: running }
}

@keyframes pass {
  to { translate: -4500px 0 }
}

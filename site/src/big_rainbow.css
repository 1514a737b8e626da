.big-rainbow {
  display: block;
  width: 100%;
  /* The clouds may spill over the sides, but they're cut off at the ground. */
  overflow: visible;
  clip-path: inset(-1rem -1rem 0);
}

.band { fill: var(--tone); stroke: light-dark(#fff, #1b1c42); stroke-width: 1.5 }
.spine { fill: none }
.names { fill: var(--stripe-ink); font-weight: 650 }
.cloud { fill: var(--cloud) }

.sparkle path {
  fill: #fff;
  filter: drop-shadow(0 0 3px #1d183880);
  animation: appear 0.4s ease-out;
}

@keyframes appear {
  from { scale: 0; rotate: -90deg }
}

@media (prefers-reduced-motion: reduce) {
  .sparkle path { animation: none }
}

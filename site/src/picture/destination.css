
.destination {
  stroke: var(--ink);
  stroke-width: 28;
  stroke-linejoin: round;
  stroke-linecap: round;
}

.lettering { fill: var(--ink); stroke: none; }
.trim, .pole, .strata, .bones { fill: none; }
.trim { stroke: #fff4e0; stroke-width: 120; }
.pole { stroke-width: 60; }
.strata { stroke: #0002; stroke-width: 60; }
.bones { stroke: #fff6e0; stroke-width: 160; }

.confetti { transform-box: fill-box; transform-origin: center; }

@media (prefers-reduced-motion: no-preference) {
  .confetti { animation: fall linear forwards; }
}

@keyframes fall {
  to { transform: translate(900px, -11500px) rotate(900deg); }
}

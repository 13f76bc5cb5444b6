.scale, .bridge-line { --tone: #17803f; fill: white; }
.over { --tone: #d3271a; }
.tone { fill: var(--tone); }
.bridge-line path { stroke: var(--tone); stroke-width: 40; stroke-dasharray: 220 150; }
.bridge-line .halo { stroke: var(--halo); stroke-width: var(--halo-width); stroke-dasharray: none; }

.culprits {
  fill: #ff2a14;
  stroke: #ff2a14;
  stroke-width: 90;
  stroke-linejoin: round;
  opacity: 0.5;
  pointer-events: none;
}

.crash path { fill: #fff04d; stroke: #d3271a; stroke-width: 40; stroke-linejoin: round; }

.drag-me { fill: var(--ink); pointer-events: none; }
.drag-me path { fill: white; stroke: var(--ink); stroke-width: 28; stroke-linejoin: round; }

@media (prefers-reduced-motion: no-preference) {
  .crash path { animation: spark 400ms ease-out; }
  .bobbing { animation: bob 700ms ease-in-out 8 alternate; }
}

@keyframes spark {
  from { transform: scale(0.1); }
  60% { transform: scale(1.5); }
}

@keyframes bob {
  to { transform: translateY(140px); }
}

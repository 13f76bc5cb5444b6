.paint, .steel, .rubber, .glass, .pin, .rod, .tooth {
  stroke: var(--ink);
  stroke-width: 28;
  stroke-linejoin: round;
}

.paint { fill: #ffc21a; }
.shaded { fill: #e29c08; }
.steel { fill: #6b7480; }
.rubber { fill: #34363c; }
.glass { fill: #bfe9fb; }
.pin, .rod, .tooth { fill: #e4e9ee; }

/* A part made of two pieces has its edge drawn behind both, so that no seam shows. */
.edge { stroke: var(--ink); stroke-width: 56; stroke-linejoin: round; }
.seamless { stroke: #ffc21a; stroke-width: 10; }

.tread, .vents, .spokes, .hose, .smile { fill: none; stroke-linecap: round; }
.tread { stroke: #7c828c; stroke-width: 55; stroke-dasharray: 60 100.7; stroke-linecap: butt; }
.vents { stroke: #9a6a00; stroke-width: 50; }
.spokes { stroke: #3e444d; stroke-width: 50; }
.hose { stroke: #d99400; stroke-width: 45; }
.smile { stroke: var(--ink); stroke-width: 22; }

.cab, .dark, .chrome, .glass, .lamp, .tire, .timber {
  stroke: var(--ink);
  stroke-width: 28;
  stroke-linejoin: round;
}

.cab { fill: #e5402f; }
.stripe { fill: #fff4e0; }
.dark { fill: #454a53; }
.chrome { fill: #dfe5ea; }
.glass { fill: #bfe9fb; }
.lamp { fill: #ffe27a; }
.tire { fill: #2d2f34; }

.door {
  fill: none;
  stroke: #0005;
  stroke-width: 45;
  stroke-linecap: round;
  stroke-linejoin: round;
}

.edge { stroke: var(--ink); stroke-width: 50; stroke-linejoin: round; }
.frame { fill: #2468c4; stroke: #2468c4; stroke-width: 8; }
.planks, .timber { fill: #d5a263; }
.livery { fill: white; letter-spacing: 30px; }

.ramp { transition: opacity 250ms; }
.ramp.stowed { opacity: 0; }

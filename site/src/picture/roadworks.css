.brick, .stone, .warning, .car, .plate, .hut, .window, .steel, .hump-side {
  stroke: var(--ink);
  stroke-width: 28;
  stroke-linejoin: round;
}

.bank { fill: var(--bank); }
.wall { fill: #d9cfc2; }
.brick { fill: #c4664a; }
.stone { fill: #e6dccb; }
.mortar { stroke: #0002; stroke-width: 30; }
.shade { fill: #0002; }
.warning { fill: #ffd23f; }
.hump-side { fill: #565b65; }
.stripes { stroke: var(--ink); stroke-width: 200; stroke-dasharray: 309; }
.sign { fill: white; stroke: #d3271a; stroke-width: 100; stroke-linejoin: round; }
.plate { fill: white; }
.lettering { fill: var(--ink); }
.post { fill: #8b929c; }
.tire { fill: #2d2f34; }
.car { fill: #2468c4; }
.hut { fill: #fff4e0; }
.window { fill: #bfe9fb; }
.steel { fill: #a9b1bb; }

.light { fill: #555a62; }
.stop.lit { fill: #ff4433; }
.pass.lit { fill: #3ee076; }
.bands { stroke: #d3271a; stroke-width: 272; stroke-dasharray: 220; }
.bollard { transition: transform 250ms; }
.bollard.down { transform: scaleY(0); }

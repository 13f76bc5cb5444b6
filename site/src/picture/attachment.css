.paint, .steel { stroke: var(--ink); stroke-width: 28; stroke-linejoin: round; }
.paint { fill: var(--tool); }
.steel { fill: #d3dae1; }
.rib, .thread { fill: none; stroke: #0004; stroke-width: 60; stroke-linecap: round; }
.thread { stroke: #59626d; stroke-width: 80; }

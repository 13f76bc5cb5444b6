.scale, .bridge-line { --tone: #17803f; fill: white; }
.over { --tone: #d3271a; }
.tone { fill: var(--tone); }
.bridge-line path { stroke: var(--tone); stroke-width: 40; stroke-dasharray: 220 150; }

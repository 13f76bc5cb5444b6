.knob { cursor: grab; }
.knob circle { fill: var(--lever); stroke: white; stroke-width: 45; }
.knob path { fill: white; }

.sky-top { stop-color: var(--sky-top); }
.sky-bottom { stop-color: var(--sky-bottom); }
.sun { fill: var(--sun); }
.cloud { fill: var(--cloud); }
.star, .caps { fill: white; }
.far-hills, .peaks:not(.caps) { fill: var(--far); }
.near-hills { fill: var(--near); }
.leaves { fill: var(--leaves); }
.trunk { fill: #a98665; }
.verge { fill: var(--verge); }
.yard { fill: var(--yard); }
.road { fill: #7b808b; }
.road-line { stroke: #fffc; stroke-width: 70; stroke-dasharray: 1200 1200; }
.tuft { fill: none; stroke: #0002; stroke-width: 50; stroke-linecap: round; }

.star, .peaks, .mountain .far-hills, .dinosaur .cloud { display: none; }
.dinosaur .star, .mountain .peaks { display: inline; }

.outline { pointer-events: none; }

/* The dashes show against snow and the pale fill against night. A match closes the dashes too. */
.silhouette {
  fill: #ffffff73;
  stroke: #46586e;
  stroke-width: 36;
  stroke-dasharray: 110 80;
  stroke-linejoin: round;
}

/* A tool's color is paler than that gray, so its line is thicker. Only a match has a colored fill,
   or the drill's lime green could be taken for one. */
.of-tool { fill: #fffa; stroke: var(--tool); stroke-width: 70; stroke-dasharray: 140 90; }

.matched { fill: #2fe06f73; stroke: #0e9a45; stroke-width: 70; stroke-dasharray: none; }

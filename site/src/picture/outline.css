.outline { pointer-events: none; }

/* The dashes show against snow and the pale fill against night. A match closes the dashes too. */
.silhouette {
  fill: #ffffff73;
  stroke: #46586e;
  stroke-width: 36;
  stroke-dasharray: 110 80;
  stroke-linejoin: round;
}

.matched { fill: #2fe06f73; stroke: #0e9a45; stroke-width: 70; stroke-dasharray: none; }

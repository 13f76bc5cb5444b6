.jolted { animation: jolt 350ms; }

@keyframes jolt {
  20% { transform: translate(-120px, 0); }
  45% { transform: translate(0, 0); }
  70% { transform: translate(-50px, 0); }
}

@media (prefers-reduced-motion: reduce) {
  .jolted { animation: none; }
}

.in-yard :global(.digger), .in-yard :global(.tool) { cursor: grab; }
.holding { cursor: grabbing; }
.ghost-tool { opacity: 0.45; }
.carried { filter: drop-shadow(0 -80px 60px #0006); }
.lifted { opacity: 0; }

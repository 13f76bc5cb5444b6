.job-tag {
  position: absolute;
  top: 0.35rem;
  right: 0.5rem;
  display: flex;
  align-items: center;
  gap: 0.35rem;
  height: 1.7rem;
  margin: 0;
  padding: 0 0.6rem;
  border-radius: 1rem;
  background: #fffc;
  color: var(--ink);
  font-size: min(1rem, 3.4vw);
  font-weight: 800;
  pointer-events: none;
}

.job-tag .done { margin-right: -0.5rem; }

.done {
  display: grid;
  flex: none;
  place-items: center;
  width: 1.55rem;
  height: 1.55rem;
  font-size: 1.1rem;
}

/* A gold star is solid, on a disc. A silver one is hollow, on a square. */
.gold { border-radius: 50%; background: #17803f; color: #ffd83d; }
.gold :global(svg) { fill: currentColor; }
.silver { border-radius: 0.3rem; background: #566070; color: #e9edf2; }

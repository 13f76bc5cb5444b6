.job-tag {
  position: absolute;
  top: 0.35rem;
  right: 0.5rem;
  display: flex;
  align-items: center;
  gap: 0.35rem;
  height: 1.7rem;
  margin: 0;
  padding: 0 0.6rem;
  border-radius: 1rem;
  background: #fffc;
  color: var(--ink);
  font-size: min(1rem, 3.4vw);
  font-weight: 800;
  pointer-events: none;
}

.job-tag .done { margin-right: -0.5rem; }

.done {
  display: grid;
  flex: none;
  place-items: center;
  width: 1.55rem;
  height: 1.55rem;
  border-radius: 50%;
  background: #17803f;
  color: white;
  font-size: 1rem;
}

.done :global(svg) { fill: currentColor; }

/* Nothing is ever in this corner of a wide picture. */
.job-tag {
  position: absolute;
  bottom: 0.2rem;
  left: 0.3rem;
  display: flex;
  align-items: center;
  gap: 0.35rem;
  height: var(--tag-height);
  margin: 0;
  padding: 0 0.6rem;
  border-radius: 1rem;
  background: #fffc;
  color: var(--ink);
  font-size: min(1rem, 1.9vw);
  font-weight: 800;
  pointer-events: none;
}

.job-tag .done { width: 1.3rem; height: 1.3rem; font-size: 0.95rem; }

/* The picture in a narrow window (narrow.stet) has no corner to spare, so the tag goes above it,
   unless that's a phone on its side. */
@media (max-width: 639px), (max-width: 699px) and (min-height: 500px) {
  .job-tag {
    position: static;
    justify-content: center;
    border-radius: 0;
    background: var(--card);
    color: var(--foreground);
    font-size: 0.92rem;
  }
}

.done {
  display: grid;
  flex: none;
  place-items: center;
  width: 1.55rem;
  height: 1.55rem;
  font-size: 1.1rem;
}

/* A gold star is solid, on a disc. A silver one is hollow, on a square. */
.gold { border-radius: 50%; background: #17803f; color: #ffd83d; }
.gold :global(svg) { fill: currentColor; }
.silver { border-radius: 0.3rem; background: #566070; color: #e9edf2; }

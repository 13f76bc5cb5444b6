.lever {
  display: grid;
  grid-template-columns: 5rem 3.6rem 1fr 3.6rem;
  align-items: center;
  gap: 0.5rem;
}

.name { display: flex; align-items: center; gap: 0.4rem; font-weight: 700; }

/* The dot matches the knob on the digger. */
.name::before {
  content: "";
  flex: none;
  width: 0.8rem;
  height: 0.8rem;
  border-radius: 50%;
  background: var(--lever);
}

.lever input { width: 100%; min-width: 0; accent-color: var(--lever); --primary: var(--lever); }
.lever button { padding-inline: 0; touch-action: none; user-select: none; }

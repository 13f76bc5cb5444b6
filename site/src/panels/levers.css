.lever {
  display: grid;
  grid-template-columns: 5rem 3.2rem 1fr 3.2rem;
  align-items: center;
  gap: 0.35rem;
}

.name { display: flex; align-items: center; gap: 0.4rem; font-weight: 700; }

/* The dot matches the knob on the digger. */
.name::before {
  content: "";
  flex: none;
  width: 0.8rem;
  height: 0.8rem;
  border-radius: 50%;
  background: var(--lever);
}

.track { position: relative; display: grid; min-width: 0; }

/* This is the path of the thumb's middle. */
.rail { position: absolute; inset: 0 0.75rem; z-index: 0; pointer-events: none; }

.mark {
  position: absolute;
  inset-block: -0.15rem;
  width: 6px;
  translate: -50%;
  border: 1px solid var(--card);
  border-radius: 3px;
  background: var(--foreground);
}

.mark.matched { inset-block: 0.3rem; width: 1rem; border: 2px solid white; border-radius: 50%; background: #0e9a45; }

.lever input {
  width: 100%;
  min-width: 0;
  height: 1.6rem;
  appearance: none;
  background: none;
  cursor: pointer;
}

.lever input:focus-visible { outline: 2px solid var(--lever); border-radius: 1rem; }
.lever input:disabled { opacity: 0.4; cursor: default; }

.lever input::-webkit-slider-runnable-track {
  height: 0.5rem;
  border-radius: 1rem;
  background: var(--border);
}

.lever input::-moz-range-track { height: 0.5rem; border-radius: 1rem; background: var(--border); }

.lever input::-webkit-slider-thumb {
  appearance: none;
  width: 1.5rem;
  height: 1.5rem;
  margin-top: -0.5rem;
  border: 0;
  border-radius: 50%;
  background: var(--lever);
  box-shadow: none;
}

.lever input::-moz-range-thumb {
  width: 1.5rem;
  height: 1.5rem;
  border: 0;
  border-radius: 50%;
  background: var(--lever);
  box-shadow: none;
}

.lever button { padding-inline: 0; touch-action: none; user-select: none; }

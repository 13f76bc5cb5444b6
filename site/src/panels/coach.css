.coach {
  --tone: #ffc21a;
  display: flex;
  align-items: center;
  gap: 0.5rem 0.75rem;
  max-width: 90rem;
  margin: 0 auto;
  padding: 0.6rem 0.75rem;
}

.worried { --tone: #f0503c; }
.happy { --tone: #2fbf64; }

p {
  flex: 1;
  display: flex;
  align-items: center;
  min-height: 3.2rem;
  margin: 0;
  padding: 0.2rem 1rem;
  border: 2px solid var(--tone);
  border-radius: 16px;
  background: color-mix(in srgb, var(--tone) 14%, var(--card));
  font-size: 1.02rem;
  font-weight: 700;
  line-height: 1.2;
  text-wrap: wrap;
}

.buttons { display: grid; grid-template-columns: 8.2rem 7.2rem 7.2rem; gap: 0.5rem; }

button {
  height: 3rem;
  padding-inline: 0.5rem;
  border-radius: 16px;
  font-size: 1rem;
  font-weight: 800;
  line-height: 1.1;
  white-space: normal;
}

button:first-child { white-space: nowrap; }
button:last-child { font-size: 1.25rem; }

button[aria-pressed="true"] { background: var(--foreground); color: var(--background); }
.go, .horn { border: 0; box-shadow: inset 0 -4px #0004; }
.go:hover, .horn:hover { filter: brightness(0.92); }
.go { background: #17803f; color: white; }
.horn { background: #ffc21a; color: var(--ink); }

@media (max-width: 1099px) {
  .coach { flex-wrap: wrap; }
  p { flex-basis: 100%; }
}

/* In a narrow window (narrow.stet) the message has room for three lines, so that the controls below
   it stay still. */
@media (max-width: 699px) {
  p { min-height: 4rem; padding-inline: 0.7rem; font-size: 0.92rem; }
  .buttons { flex-basis: 100%; grid-template-columns: 1.15fr 1fr 1fr; }
  button { gap: 0.25rem; padding-inline: 0.25rem; font-size: min(1rem, 4.2vw); }
  button:last-child { font-size: min(1.25rem, 5.2vw); }
}

/* Where style.css keeps a narrow window's picture in view, the message stays just below it. */
@media (max-width: 699px) and (min-height: 600px) {
  .coach { display: contents; }
  .coach > :global(.route) { margin-inline: 1.75rem; }
  .buttons { margin: 0.5rem 0.75rem 0.6rem; }

  p {
    position: sticky;
    top: var(--stage-height);
    z-index: 1;
    margin: 0.6rem 0.75rem 0.5rem;
  }
}

.gauge {
  --tone: var(--good);
  display: grid;
  grid-template-columns: 1fr auto 1.5rem;
  align-items: center;
  line-height: 1.25;
}

.gauge.over { --tone: var(--bad); }
.name { font-weight: 700; }
.reading, .total { font-variant-numeric: tabular-nums; white-space: nowrap; }
.total { color: var(--foreground); }
.verdict { grid-area: 1 / 3 / 3; display: grid; justify-content: end; color: var(--tone); }

.bar {
  position: relative;
  grid-column: 1 / 3;
  height: 0.55rem;
  margin-bottom: 0.15rem;
  border-radius: 1rem;
  background: var(--border);
}

.fill { position: absolute; inset-block: 0; border-radius: 1rem; background: var(--tone); }

.mark {
  position: absolute;
  inset-block: -1px;
  width: 3px;
  border-radius: 2px;
  background: var(--foreground);
}

/* The switch stays by the heading, so that it doesn't move when the total changes width. */
.segmented { margin-inline: 0.4rem auto; }
.segmented button { font-weight: 700; }
.segmented button[aria-pressed="true"] { background: var(--foreground); color: var(--background); }

.in-panel { display: contents; }
.strip { display: none; }

/* The strip is for a narrow window (narrow.stet), or a phone on its side. */
@media (max-width: 699px), (max-height: 499px) {
  .in-panel { display: none; }

  .strip {
    display: grid;
    grid-template-columns: repeat(3, minmax(0, 1fr));
    gap: 2.5vw;
    align-content: center;
    height: var(--strip-height);
    padding-inline: 2.5vw;
    border-bottom: 1px solid var(--border);
    background: var(--card);
    font-size: min(0.8rem, 3.1vw);
  }

  .strip .gauge { grid-template-columns: minmax(0, 1fr) auto; }
  .strip .verdict { grid-area: 1 / 2; }
  .strip .reading { grid-column: 1 / 3; }
  .strip small { font-size: 0.9em; }

  /* In pounds, a weight and its limit often both have five figures. */
  .in-lb .reading { font-size: min(1em, 2.9vw); }
}

/* On its side, a phone has room for just one line between the picture and the message. */
@media (min-width: 640px) and (max-height: 499px) {
  .strip { gap: 0; height: 1.3rem; padding: 0; font-size: min(0.8rem, 1.7vw); }
  .strip .gauge { grid-template-columns: repeat(3, auto); justify-content: center; column-gap: 0.3rem; }
  .strip .reading { grid-column: 2; }
  .strip .verdict { grid-area: 1 / 3; }
  .strip .bar { display: none; }
}

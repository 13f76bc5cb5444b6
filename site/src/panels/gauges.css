.gauge {
  --tone: var(--good);
  display: grid;
  grid-template-columns: 1fr auto 1.5rem;
  align-items: center;
  line-height: 1.25;
}

.gauge.over { --tone: var(--bad); }
.name { font-weight: 700; }
.reading, .total { font-variant-numeric: tabular-nums; white-space: nowrap; }
.total { color: var(--foreground); }
.verdict { grid-area: 1 / 3 / 3; display: grid; justify-content: end; color: var(--tone); }

.bar {
  position: relative;
  grid-column: 1 / 3;
  height: 0.55rem;
  margin-bottom: 0.15rem;
  border-radius: 1rem;
  background: var(--border);
}

.fill { position: absolute; inset-block: 0; border-radius: 1rem; background: var(--tone); }

.mark {
  position: absolute;
  inset-block: -1px;
  width: 3px;
  border-radius: 2px;
  background: var(--foreground);
}

/* The labels shrink with the map, so that neighbors never meet. */
.route {
  container-type: inline-size;
  position: relative;
  flex: 0 0 min(22rem, 28vw);
  height: 3.2rem;
  margin-inline: 1rem;
}

.route::before {
  content: "";
  position: absolute;
  inset: calc(50% - 3px) 0;
  border-radius: 3px;
  background: #8b909a;
}

ol { margin: 0; padding: 0; list-style: none; }

li {
  --tone: var(--foreground);
  position: absolute;
  bottom: 0;
  translate: -50%;
  margin: 0;
  padding: 0 1cqw;
  border: 1.5px solid var(--tone);
  border-radius: 0.5rem;
  background: var(--card);
  color: var(--tone);
  font-size: min(0.72rem, 3.6cqw);
  font-weight: 700;
  line-height: 1rem;
  white-space: nowrap;
}

li::after {
  content: "";
  position: absolute;
  left: calc(50% - 1px);
  bottom: 100%;
  width: 2px;
  height: 7px;
  background: var(--tone);
}

.overhead { top: 0; bottom: auto; }
.overhead::after { top: 100%; }
.passed { --tone: var(--good); }
.failed { --tone: var(--bad); }
.passed, .failed { background: var(--tone); color: var(--card); }

.marker {
  position: absolute;
  top: 50%;
  display: grid;
  place-items: center;
  width: 1.5rem;
  height: 1.5rem;
  translate: -50% -50%;
  border-radius: 50%;
  color: white;
}

.truck { background: #e5402f; }
.goal { left: 100%; background: #17803f; }

@media (max-width: 1099px) {
  .route { flex: 1 1 18rem; }
}

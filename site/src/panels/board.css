:global(dialog.board) { width: 46rem; padding: 0 1rem 1rem; scroll-padding-block: 3.5rem 1rem; }

/* The way out stays in view as the tiles scroll. */
header {
  position: sticky;
  top: 0;
  z-index: 1;
  display: flex;
  align-items: center;
  justify-content: space-between;
  padding-block: 0.6rem 0.3rem;
  background: inherit;
}

h2 { margin: 0; }

/* With three or six to a row, each kind has its own columns. board.stet's arrow keys follow this. */
.tiles { display: grid; grid-template-columns: repeat(6, minmax(0, 1fr)); gap: 0.4rem; margin-top: 0.5rem; }

/* A narrow window (narrow.stet) has room for three. */
@media (max-width: 699px) {
  .tiles { grid-template-columns: repeat(3, minmax(0, 1fr)); }
}

.tile {
  display: grid;
  grid-template: "number picture star" 1.55rem "label label label" / 1.95rem 1fr auto;
  gap: 0;
  justify-items: start;
  height: auto;
  padding: 0.25rem 0.45rem;
  background: var(--tile);
  color: var(--ink);
  line-height: 1.2;
}

.tile:hover { filter: brightness(0.93); }
.picture { grid-area: picture; width: 1.3rem; height: 1.3rem; }

.tile strong { grid-area: number; font-size: 1.15rem; font-weight: 900; }
.label { grid-area: label; font-size: 0.85rem; }
.tile[aria-current="true"] { background: #ffc21a; box-shadow: inset 0 0 0 3px var(--ink), 0 0 0 3px #ffc21a; }

/* The narrowest phones' tiles have only just room for a number, a picture and a star. */
@media (max-width: 374px) {
  .tile { grid-template-columns: 1.5rem 1fr auto; padding-inline: 0.3rem; }
  .tile strong { font-size: 1rem; }
  .picture { width: 1.1rem; height: 1.1rem; }
}

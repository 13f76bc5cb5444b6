header {
  display: flex;
  align-items: center;
  justify-content: space-between;
  gap: 0.25rem 1rem;
  padding: 0.4rem 0.75rem 0.75rem;
  background:
    repeating-linear-gradient(-45deg, var(--ink) 0 10px, #ffc21a 10px 20px) bottom / 100% 6px no-repeat,
    #ffc21a;
  color: var(--ink);
}

h1 { margin: 0 auto 0 0; font-size: 1.35rem; font-weight: 900; white-space: nowrap; }

header :global([role="tablist"]) { gap: 0.15rem; margin: 0; border: 0; box-shadow: none; }

header :global([role="tab"]) {
  gap: 0.35rem;
  height: 2.25rem;
  padding: 0 0.6rem 0 0.35rem;
  border: 0;
  border-radius: 2rem;
  box-shadow: none;
  color: var(--ink);
  font-weight: 700;
}

header :global([role="tab"]:hover) { background: #fff6; }
header :global([role="tab"][aria-selected="true"]) { background: var(--ink); color: white; }

.number {
  display: grid;
  place-items: center;
  width: 1.55rem;
  height: 1.55rem;
  border-radius: 50%;
  background: white;
  color: var(--ink);
}

.more {
  flex: none;
  height: 2.25rem;
  margin-right: auto;
  padding-inline: 0.6rem;
  border: 2px solid var(--ink);
  border-radius: 2rem;
  background: none;
  color: var(--ink);
  font-weight: 700;
}

.more:hover { background: #fff6; }
.more.playing { background: var(--ink); color: white; }

.extras { display: flex; }
.extras button { padding-inline: 0.55rem; background: none; color: var(--ink); font-weight: 700; }
.extras button:hover { background: #fff6; }

/* When room is short, only the current job shows its name. */
@media (max-width: 1259px) {
  .extras span, header :global([aria-selected="false"]) .place {
    position: absolute;
    width: 1px;
    overflow: hidden;
    clip-path: inset(50%);
  }

  header { column-gap: 0.25rem; }
  header :global([role="tab"][aria-selected="false"]) { padding-inline: 0.35rem; }
}

@media (max-width: 799px) {
  header { flex-wrap: wrap; column-gap: 0; }
  h1 { font-size: 1.15rem; }

  header > :global([role="tablist"]) {
    order: 1;
    flex: 1 1 calc(100% - 6rem);
    justify-content: space-between;
  }

  .more { order: 2; width: 5.6rem; margin: 0 0 0 0.4rem; padding: 0; }
}

/* On its side, a phone has the height for just one row of buttons, so the title takes two lines. */
@media (min-width: 640px) and (max-width: 799px) and (max-height: 499px) {
  header { flex-wrap: nowrap; }
  h1 { width: 6em; font-size: 0.85rem; line-height: 1.1; white-space: normal; }
  header > :global([role="tablist"]) { flex: none; order: 0; }
  .more { order: 0; margin-right: auto; }
}

/* A narrow phone leaves that name to the tag on the picture. */
@media (max-width: 429px) {
  .place { position: absolute; width: 1px; overflow: hidden; clip-path: inset(50%); }
  header > :global([role="tablist"]) { gap: 0; }
  header :global([role="tab"][aria-selected]) { padding-inline: 0.25rem; }
}

.tool-row {
  display: grid;
  grid-template-columns: 2.8rem 1fr auto auto auto 4.2rem;
  align-items: center;
  gap: 0.3rem;
}

.tool-row > svg { width: 100%; }
.tool-row > span { display: grid; line-height: 1.1; }
.tool-row > button:last-child { padding-inline: 0; }

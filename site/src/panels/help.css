ol { display: grid; gap: 0.8rem; margin: 1rem 0; padding: 0; list-style: none; }
li { display: flex; align-items: center; gap: 0.8rem; margin: 0; }

.picture {
  display: grid;
  flex: none;
  place-items: center;
  width: 2.6rem;
  height: 2.6rem;
  border-radius: 50%;
  background: #ffc21a;
  color: var(--ink);
  font-size: 1.2rem;
}

.moves { display: flex; flex-wrap: wrap; gap: 0.4rem; margin: 0; padding: 0; list-style: none; }

li {
  display: grid;
  flex: 1 1 6rem;
  align-content: start;
  margin: 0;
  padding: 0.45rem 0.75rem;
  border: 1px solid var(--rule);
  border-radius: 10px;
  line-height: 1.3;
}

.showing { border-color: var(--truth); background: rgb(255 194 75 / 0.12); }
small { color: var(--faint); }

@media (max-width: 45em) {
  li { padding: 0.3rem 0.5rem; }
  small { font-size: 0.75rem; }
}

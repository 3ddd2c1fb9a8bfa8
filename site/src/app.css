.page {
  display: flex;
  flex-direction: column;
  max-width: 1180px;
  min-height: min(100dvh, 1000px);
  margin-inline: auto;
  padding: 0 1rem 1rem;
  background: none;
  color: var(--dough);
}

header { display: flex; flex-wrap: wrap; gap: 0 1rem; align-items: center; min-height: 3.75rem; }
h1 { margin-right: auto; font-size: 1.55rem; }
h1 em { color: var(--truth); }

.progress { display: flex; gap: 0.5rem; align-items: center; }
.bowls { display: flex; gap: 5px; margin: 0; padding: 0; list-style: none; }

.bowls li {
  width: 3em;
  height: 1.92em;
  margin: 0;
  border: 2px solid var(--rule);
  border-radius: 3px 3px 1.5em 1.5em;
  font-size: min(0.75rem, 3.75vw);
  font-weight: 700;
  line-height: 1.42;
  text-align: center;
}

.bowls .current { border-color: var(--truth); }
.bowls .served { border-color: var(--dough); background: var(--dough); color: var(--night); }
.score { min-width: 5.2em; font-weight: 700; text-align: right; white-space: nowrap; }

main {
  display: flex;
  flex: 1;
  flex-direction: column;
  overflow: clip;
  border: 1px solid var(--rule);
  border-radius: 18px;
  background: var(--panel);
}

/*
  On a wide screen, every panel fits this height, so the picture above doesn't jump between them. On
  a narrower one, a panel that needs more grows, as the welcome and the bill do at 768 pixels.
*/
.dock {
  display: grid;
  grid-template-columns: minmax(0, 1fr);
  align-content: center;
  min-height: 11.75rem;
  padding: 1rem 1.75rem;
  outline: none;
}

@media (max-width: 45em) {
  .page { padding: 0 8px 8px; }
  header { gap: 0 8px; padding: 4px 4px 8px; }
  h1 { flex: 1; font-size: 1.3rem; }
  .progress { order: 1; gap: 8px; width: 100%; }
  .bowls { flex: 1; gap: 3px; }
  .bowls li { flex: 1; width: auto; max-width: 2.67em; }
  .dock { min-height: 18.75rem; padding: 0.9rem 16px; }
}

/* A short window shows just the top of the panel below the picture, so its words start there. */
@media (max-height: 480px) {
  .dock { align-content: start; padding-top: 0.5rem; }
}

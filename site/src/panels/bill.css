#bill { outline: none; }
.troubles { flex: none; width: min(21rem, 100%); font-size: min(0.9rem, 4.5vw); }
h3 { color: var(--faint); font: inherit; }

/* The rows share their columns, so that a long figure doesn't shorten its own bar. */
ol { display: grid; grid-template-columns: 3.8em 1fr auto; margin: 0.3rem 0 0; padding: 0; }
li { display: grid; grid-column: 1 / -1; grid-template-columns: subgrid; align-items: center; margin: 0; }
li b { padding-left: 0.5rem; text-align: right; white-space: nowrap; }
.bar { height: 8px; border-radius: 4px; background: #7d7398; }
li:first-child .bar { background: #ef6a38; }

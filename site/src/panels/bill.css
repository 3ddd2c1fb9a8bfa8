#bill { outline: none; }
.troubles { flex: none; width: min(21rem, 100%); font-size: 0.9rem; }
h3 { color: var(--faint); font: inherit; }
ol { margin: 0.3rem 0 0; padding: 0; }
li { display: grid; grid-template-columns: 3.4rem 1fr 2rem; align-items: center; margin: 0; }
li b { text-align: right; }
.bar { height: 8px; border-radius: 4px; background: #7d7398; }
li:first-child .bar { background: #ef6a38; }

@import "stet/look";

@palette { color: #8f7ad6 }

:root {
  --night: #14121f;
  --panel: #201c2e;
  --rule: #3b3550;
  --dough: #fbeecb;
  --faint: #b4abc4;
  --truth: #ffc24b;
  --gut: #6fd8d0;
  --font-heading: "Iowan Old Style", "Palatino Linotype", Palatino, Georgia, serif;
  --font-size: 16px;
  --radius: 10px;
}

body { background: var(--night); color: var(--dough); }
h1, h2, h3, p { margin: 0; }
h2 { font: 700 1.75rem/1.2 var(--font-heading); font-variant-numeric: lining-nums; }
button { min-height: 2.75rem; padding-inline: 1.1rem; }
button:not([class]) { background: var(--rule); }
button.icon { width: 2.75rem; padding: 0; background: none; color: var(--faint); }
button:enabled:hover { filter: brightness(1.12); }
button.primary { background: var(--truth); color: var(--night); font-weight: 700; padding-inline: 1.6rem; }

.muted { color: var(--faint); }
.truth { color: var(--truth); }
.gut { color: var(--gut); }

/* A panel's words are on the left and its buttons on the right, or below on a phone. */
.panel { display: grid; grid-template-columns: minmax(0, 1fr); gap: 0.9rem; }
.spread { display: flex; gap: 0.75rem 2rem; align-items: center; justify-content: space-between; }
.words { display: grid; gap: 0.35rem; }
.buttons { display: flex; flex: none; flex-wrap: wrap; gap: 0.5rem; }
.figure { font: 700 2.6rem/1.1 var(--font-heading); font-variant-numeric: lining-nums tabular-nums; }

/*
  This is 720 pixels at the usual font size, and larger text gets the phone's layout sooner. There,
  padding doesn't grow with the text, and type that can't wrap stops growing when it fills its row.
*/
@media (max-width: 45em) {
  h2 { font-size: 1.35rem; }
  .spread { flex-direction: column; align-items: stretch; }
  .figure { font-size: min(2.6rem, 13vw); }
  .buttons > button { flex: 1 1 auto; padding-inline: 0.5rem; }
}

.reading { display: flex; flex: none; flex-direction: row-reverse; gap: 0.75rem; align-items: baseline; }
.reminder { white-space: nowrap; }
.scale { --thumb: 30px; flex: 1; }

input {
  display: block;
  width: 100%;
  height: 44px;
  margin: 0;
  padding: 0;
  border-radius: 22px;
  appearance: none;
  background: linear-gradient(90deg, #5a5070, var(--dough)) center / calc(100% - var(--thumb)) 8px no-repeat;
  cursor: pointer;
  outline: none;
  touch-action: none;
}

input::-webkit-slider-runnable-track { height: var(--thumb); background: none; }
input::-moz-range-track { background: none; }

input::-webkit-slider-thumb {
  width: var(--thumb);
  height: var(--thumb);
  margin: 0;
  border: 4px solid var(--panel);
  border-radius: 50%;
  appearance: none;
  background: var(--gut);
  box-shadow: var(--halo, none);
  outline: none;
}

input::-moz-range-thumb {
  box-sizing: border-box;
  width: var(--thumb);
  height: var(--thumb);
  border: 4px solid var(--panel);
  border-radius: 50%;
  background: var(--gut);
  box-shadow: var(--halo, none);
}

input:focus-visible { --halo: 0 0 0 2px var(--gut); }

/* The thumb's center stops half a thumb short of each end, and so do the marks. */
.marks { position: relative; height: 1.2rem; margin-inline: calc(var(--thumb) / 2); }

.marks span {
  position: absolute;
  translate: -50%;
  color: var(--faint);
  font-size: min(0.8rem, 4vw);
}

.marks span::before {
  content: "";
  position: absolute;
  bottom: 100%;
  left: 50%;
  height: 7px;
  border-left: 1px solid var(--faint);
  pointer-events: none;
}

@media (max-width: 45em) {
  .reading { flex-direction: row; gap: 12px; }
}

.stage { position: relative; flex: 1; min-height: 15rem; background: var(--night); }
canvas { position: absolute; width: 100%; height: 100%; }

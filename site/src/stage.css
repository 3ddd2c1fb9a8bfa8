#stage { position: relative; flex: 1; min-height: 15rem; background: var(--night); }
canvas { position: absolute; width: 100%; height: 100%; }
label { position: absolute; top: 0.75rem; right: 1.25rem; color: var(--faint); font-size: 0.85rem; }

#stage { display: flex; flex: 1; flex-direction: column; }
.picture { position: relative; flex: 1; min-height: 15rem; background: var(--night); }
canvas { position: absolute; width: 100%; height: 100%; }
label { position: absolute; top: 0.75rem; right: 1.25rem; color: var(--faint); font-size: 0.85rem; }

p {
  padding: 0.25rem;
  background: #ef8a5e;
  color: var(--night);
  font-size: 0.8rem;
  line-height: 1.4;
  text-align: center;
}

/* A short window has little to spare, so the picture gives up some room for the warning. */
@media (max-height: 480px) {
  #stage:has(p) .picture { min-height: 14.25rem; }
  p { padding-block: 0; }
}

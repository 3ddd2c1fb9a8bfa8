.title { display: flex; gap: 0.75rem; align-items: center; justify-content: space-between; }

/* Where it has height to give, the table shrinks, so that the dialog needn't scroll as well. */
@media (min-height: 481px) {
  .working { display: grid; grid-template-rows: minmax(0, 1fr); }
  .panel { grid-template-rows: auto minmax(8rem, auto) auto; }
}

.working { --row-background: var(--panel); width: 34rem; background: var(--panel); color: var(--dough); }
.title { display: flex; gap: 0.75rem; align-items: center; justify-content: space-between; }

/* The table's own elements are extra/data_table's, so their rules have to be global. */
.working :global(th) { background: var(--panel); }

/* Where it has height to give, the table shrinks, so that the dialog needn't scroll as well. */
@media (min-height: 481px) {
  .working { display: grid; grid-template-rows: minmax(0, 1fr); }
  .panel { grid-template-rows: auto minmax(8rem, auto) auto; }
}

/* In the phone's layout, four columns of millions need all the width that there is. */
@media (max-width: 45em) {
  .working { max-width: calc(100% - 16px); padding: 1rem 12px; }

  /* The table reaches into the dialog's padding, by an amount that would grow with the text. */
  .working :global(:has(> table)) { margin-inline: -10px; padding-inline: 10px; }
  .working :global(:is(th, td)) { padding-inline: 3px; font-size: min(0.8rem, 4vw); }
  .working :global(td) { white-space: normal; }
}

.title { display: flex; gap: 0.75rem; align-items: center; justify-content: space-between; }

/* The table gives up some height before the dialog has to scroll as well. */
.working { display: grid; grid-template-rows: minmax(0, 1fr); }
.panel { grid-template-rows: auto minmax(8rem, auto) auto; }

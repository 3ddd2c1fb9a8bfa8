#stage { display: flex; flex: 1; flex-direction: column; }

/* The picture's words are measured in pixels, and so are its height and the switch among them. */
.picture { position: relative; flex: 1; min-height: 240px; background: var(--night); }
canvas { position: absolute; width: 100%; height: 100%; }
label { position: absolute; top: 12px; right: 20px; color: var(--faint); font-size: 13.6px; }

/* The warning that a game isn't saved, and the room that the picture and the panel make for it. */
.unsaved {
  padding: 0.25rem;
  background: #ef8a5e;
  color: var(--night);
  font-size: 0.8rem;
  line-height: 1.4;
  text-align: center;
}

/* A short window has little to spare, so the picture gives up some room for the warning. */
@media (max-height: 480px) {
  #stage:has(.unsaved) .picture { min-height: 228px; }
  .unsaved { padding-block: 0; }
}

/* On a phone, the warning would push the panel's centered words out of sight. */
@media (max-width: 45em) {
  #stage:has(.unsaved) + :global(.dock) { align-content: start; }
}

.batches {
  display: grid;
  grid-template-columns: repeat(auto-fill, minmax(min(20rem, 100%), 1fr));
  gap: 0.9rem;
}

#legend b { color: var(--green); font-size: 1.2em; font-style: normal; }

.morning { display: grid; justify-items: center; gap: 0.3rem; margin-top: 0.7rem; }

/* On a phone, the first batch has to begin in the top half of the screen. */
@media (max-width: 40rem) {
  .morning { grid-template-columns: max-content minmax(0, 1fr); align-items: center; margin-top: 0.2rem; }
  .morning :global(.day-total) { font-size: 0.85rem; line-height: 1.1; text-align: start; }
  .morning :global(.day-total strong) { display: block; font-size: 1.9rem; }
  .morning :global(.undo) { justify-self: end; padding-inline: 0.6rem 0.2rem; font-size: 0.95rem; text-align: start; }
  .morning :global(.advice) { grid-column: 1 / -1; padding: 0.3rem 0.2rem; }
  section { gap: 0.25rem; margin-top: 0.35rem; }
  #legend { font-size: 0.88rem; line-height: 1.15; }
  .batches { margin-block: 0.15rem 0.45rem; }
}

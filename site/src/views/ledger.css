.gone { display: grid; gap: 0.6rem; max-height: 18rem; overflow-y: auto; }
.gone li { display: flex; justify-content: space-between; align-items: center; gap: 0.8rem; line-height: 1.3; overflow-wrap: anywhere; }
.gone button { flex: none; }

.reckoning p { line-height: 1.4; }
.reckoning p:first-of-type::first-letter { initial-letter: 2; margin-inline-end: 0.3rem; color: var(--red); font-weight: bold; }

/* Five columns have to fit a phone. */
.ledger :global(:is(th, td)) { padding-inline: 0.25rem; background: none; font-size: 0.92rem; }
.ledger :global(td.wrap) { min-width: 0; }
.ledger :global(th button) { gap: 0; white-space: normal; }

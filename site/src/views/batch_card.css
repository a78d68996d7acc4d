.batch {
  position: relative;
  display: flex;
  flex-direction: column;
  gap: 0.45rem;
  padding: 0.85rem 0.95rem 0.7rem;
  border: 1px solid var(--ink);
  outline: 1px solid var(--rule);
  outline-offset: -5px;
  background: var(--paper-light);
}

header, footer { display: flex; justify-content: space-between; align-items: center; gap: 0.5rem; }
header { align-items: start; }
footer { margin-top: auto; padding-top: 0.45rem; border-top: 1px solid var(--rule); }
h3 { font-size: 1.4rem; line-height: 1.15; overflow-wrap: anywhere; }
.about, .lately, .older, .spoiled, .overdue, .due { color: var(--faded-ink); font-size: 0.95rem; font-style: italic; }
.spared { color: var(--green); font-size: 0.95rem; font-weight: bold; }

.stamp {
  display: grid;
  flex: none;
  padding: 0.2rem 0.45rem;
  border: 3px double;
  border-radius: 4px;
  color: var(--verdict);
  line-height: 1.1;
  text-align: center;
  rotate: 2.5deg;
}

.stamp.next { border-color: var(--paper-light); outline: 1px solid var(--red); background: var(--red); color: var(--paper-light); }
.stamp b { font-size: 0.85rem; letter-spacing: 0.12em; text-transform: uppercase; }
.stamp small { color: inherit; font-size: 0.8rem; }

.flush { display: grid; grid-template-columns: 1.7rem 1fr minmax(3.2rem, auto); align-items: center; column-gap: 0.3rem; }
.numeral { grid-row: span 2; align-self: start; font-weight: bold; }
.score { font-size: 1.3rem; font-weight: bold; line-height: 1; text-align: end; }
.unfinished { font-style: italic; font-weight: normal; }
.working, .beside { color: var(--faded-ink); font-size: 0.85rem; line-height: 1.2; }
.working { grid-column: 2; }
.beside { text-align: end; }

.today { color: var(--ink); font-size: 1.05rem; font-style: normal; font-weight: bold; }

/* The button is stretched over the whole card, so that a wet thumb can't miss it. */
.open { position: static; padding-inline: 1.1rem; font-variant: small-caps; letter-spacing: 0.08em; }
.open:active { transform: none; translate: none; scale: none; filter: none; }
.open::after { content: ""; position: absolute; inset: 0; }

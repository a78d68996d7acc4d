.chart { display: flex; height: 8rem; margin-top: 0.5rem; border-bottom: 3px double var(--ink); }
.column { display: flex; flex: 1; justify-content: center; align-items: end; cursor: pointer; --wash: #b8935f; }
.chosen { background: #962f1b1c; --wash: var(--red); }

/* Each bar is a mushroom as tall as its day's total. */
.stalk { position: relative; width: 42%; border: 1px solid var(--ink); border-bottom: 0; background: var(--paper-light); }
.stalk::before { content: ""; position: absolute; inset: -4px -4.5px auto; height: 6px; border: 1px solid var(--ink); border-radius: 9px 9px 2px 2px; background: var(--wash); }

figcaption { display: flex; justify-content: space-between; color: var(--faded-ink); font-size: 0.88rem; font-style: italic; }
.turner { display: flex; justify-content: space-between; align-items: center; }
h3 { font-size: 1.35rem; }

li { display: flex; align-items: baseline; gap: 0.4rem; overflow-wrap: anywhere; }
li::after { content: ""; flex: 1; border-bottom: 2px dotted var(--rule); }
li b { order: 1; white-space: nowrap; }

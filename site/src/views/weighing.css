.weighing, .record { display: grid; grid-template-columns: minmax(0, 1fr); gap: clamp(0.3rem, 1.1dvh, 0.6rem); }

/* The record gives way to the keys, and keeps its newest trays in sight. A phone on its side has
   no room for that, so there the whole sheet scrolls. */
@media (min-height: 520px) {
  .weighing { grid-template-rows: auto minmax(2.7rem, 1fr); max-height: calc(100dvh - 1rem - max(0.6rem, env(safe-area-inset-bottom))); }
}

.scroller { display: flex; flex-direction: column-reverse; margin-inline: -4px; padding-inline: 4px; overflow-y: auto; }

header { display: flex; align-items: center; gap: 0.3rem; }
header h2 { flex: 1; font-size: 1.5rem; line-height: 1.1; overflow-wrap: anywhere; }
button { min-width: 44px; min-height: 44px; }

/* Each of the four buttons has its own place in one row, whether or not the others are there. */
.actions { display: grid; grid-template-columns: repeat(4, minmax(0, 1fr)); gap: 0.25rem; }
.actions button { gap: 0.2rem; height: 44px; padding: 0 0.3rem; font-size: 0.92rem; line-height: 1.05; white-space: normal; }
.unmark { grid-column: 3; }
.pins { grid-column: 4; }
.marked { background: var(--green); color: var(--paper-light); }

.tally { min-height: 2.7rem; line-height: 1.3; }
.tally p { display: flex; align-items: last baseline; gap: 0.4rem; }
.tally span { color: var(--faded-ink); font-style: italic; }
.tally b { order: 1; white-space: nowrap; }

/* A row of dots leads the eye to each total. */
.here::after, .everywhere::after { content: ""; flex: 1; border-bottom: 2px dotted var(--rule); }

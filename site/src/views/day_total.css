.day-total { color: var(--faded-ink); font-style: italic; text-align: center; }
strong { margin-inline-end: 0.2rem; color: var(--ink); font-size: 2.3rem; font-style: normal; line-height: 1; }

.day-total { color: var(--faded-ink); font-style: italic; text-align: center; }
strong { margin-inline-end: 0.2rem; color: var(--ink); font-size: 2.3rem; font-style: normal; line-height: 1; }
.undo { height: auto; min-height: 44px; white-space: normal; overflow-wrap: anywhere; text-decoration: underline dotted; text-underline-offset: 4px; }

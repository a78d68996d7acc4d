.keypad { display: grid; gap: 0.45rem; }

output {
  padding: 0 0.8rem;
  border: 3px double var(--ink);
  outline: none;
  background: var(--paper-light);
  font-size: clamp(2rem, 6.5dvh, 3.2rem);
  font-weight: bold;
  line-height: 1.25;
  text-align: end;
}

output small { font-size: 0.5em; font-style: italic; font-weight: normal; }
.blank { color: var(--faded-ink); font-weight: normal; }

.keys { display: grid; grid-template-columns: repeat(3, 1fr); gap: 0.45rem; }

button {
  height: clamp(48px, 9.2dvh, 80px);
  padding: 0;
  border: 1px solid var(--ink);
  border-radius: 6px;
  box-shadow: 0 2px 0 var(--ink);
  font-size: 2.1rem;
  user-select: none;
}

button:not(.primary) { background: var(--paper-light); }
button:active { translate: 0 2px; box-shadow: none; }
button :global(svg) { width: 1.8rem; height: 1.8rem; stroke-width: 1.5; }
.primary { font-size: 1.3rem; font-weight: bold; }

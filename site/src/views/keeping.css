.note { font-size: 0.95rem; }
.link { min-height: 36px; color: var(--ink); font-size: inherit; font-style: normal; text-decoration: underline; }
.alert { margin-top: 0.5rem; }

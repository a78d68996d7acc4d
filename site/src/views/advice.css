.advice {
  display: flex;
  justify-content: center;
  align-items: center;
  gap: 0.7rem;
  width: 100%;
  padding: 0.55rem 0.6rem;
  border-block: 1px solid;
  font-size: 1.12rem;
  line-height: 1.25;
  overflow-wrap: anywhere;
}

.urgent { color: var(--red); }
.urgent .headline { font-weight: bold; }
small { display: block; color: var(--ink); font-size: 0.9rem; line-height: 1.2; }
svg { flex: none; width: 2.8rem; }
path { fill: var(--paper-light); stroke: currentColor; stroke-width: 1.2; stroke-linejoin: round; }
.cuff { fill: currentColor; }

header { border-top: 4px double var(--ink); }
.title { display: flex; justify-content: center; align-items: center; gap: clamp(0.3rem, 2vw, 2.5rem); padding-block: 0.5rem; text-align: center; }
.plate { flex: none; width: clamp(5.5rem, 31vw, 12rem); }
.facing { scale: -1 1; }
h1 { font-size: clamp(1.5rem, 7.4vw, 4rem); font-variant: small-caps; letter-spacing: 0; line-height: 1.1; }
.over { color: var(--red); font-size: clamp(0.6rem, 2.7vw, 0.95rem); letter-spacing: 0.12em; text-transform: uppercase; }
.under { color: var(--faded-ink); font-size: clamp(0.85rem, 3.6vw, 1.2rem); font-style: italic; line-height: 1.2; text-wrap: balance; }

.dateline {
  display: flex;
  flex-wrap: wrap;
  justify-content: space-between;
  column-gap: 0.8rem;
  padding: 0.15rem 0.2rem;
  border-top: 1px solid var(--ink);
  border-bottom: 4px double var(--ink);
  font-size: 0.9rem;
  font-variant: small-caps;
}

.dateline svg { display: inline; width: 0.95em; margin-inline-end: 0.35em; vertical-align: -0.15em; }
.dateline circle { fill: var(--ink); }
.dateline path { fill: var(--paper-light); }
.waning { scale: -1 1; }

footer { display: grid; justify-items: center; gap: 0.4rem; margin-top: 2rem; }
footer svg { width: 10rem; fill: none; stroke: var(--faded-ink); stroke-linecap: round; }

@media (max-width: 62rem) {
  .facing { display: none; }
}

@media (max-width: 40rem) {
  header { margin-top: -0.4rem; }
  .title { padding-block: 0.25rem; }
  .plate { width: clamp(5.5rem, 28vw, 12rem); }
}

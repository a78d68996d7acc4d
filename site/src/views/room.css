.counts { display: grid; grid-template-columns: repeat(3, 1fr); align-items: end; gap: 0.5rem; }
.overfull { color: var(--red); }
label { font-variant: small-caps; text-align: center; }
input { width: 100%; height: 3rem; padding-inline: 0.2rem; background: var(--paper-light); font-size: 1.7rem; font-weight: bold; text-align: center; }
input:not([placeholder="0"])::placeholder { font-size: 1.05rem; font-style: italic; font-weight: normal; }

li { display: grid; grid-template-columns: 1fr auto; gap: 0.3rem 0.9rem; padding-block: 0.7rem; border-top: 1px solid var(--rule); }
.clear { grid-area: 1 / 2 / 4; align-self: center; }
.sparing { display: grid; grid-column: 1 / -1; gap: 0.3rem; }
.actions { display: flex; gap: 0.45rem; }
.clean { margin-inline-start: auto; }
.heading { display: flex; justify-content: space-between; align-items: baseline; gap: 0.5rem; }
h3, .pace { font-size: 1.2rem; }
h3 { overflow-wrap: anywhere; }
.pace { color: var(--verdict); }
small, .reason { color: var(--faded-ink); font-size: 0.92rem; font-style: italic; font-weight: normal; line-height: 1.25; }

.track { position: relative; height: 0.9rem; border-bottom: 1px solid var(--rule); }
.bar { height: 100%; border: 1px solid var(--verdict); background: repeating-linear-gradient(-45deg, var(--verdict) 0 1.5px, transparent 1.5px 4px); }
.fresh { position: absolute; inset-block: -4px; border-left: 2px solid var(--green); }

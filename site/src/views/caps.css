.caps { display: block; width: 100%; max-width: 19rem; overflow: visible; }
path { fill: none; stroke: var(--ink); stroke-linecap: round; stroke-linejoin: round; }
.stem { fill: var(--paper-light); }
.gills { stroke-width: 0.6; }
.top { fill: var(--wash); stroke-width: 1.15; }
.missing { stroke-dasharray: 0.3 2.4; opacity: 0.5; }
.mark { stroke: var(--green); stroke-width: 1.3; }

@media (prefers-reduced-motion: no-preference) {
  .cap { transform-origin: 11px 22px; animation: sprout 0.35s ease-out; }
}

@keyframes sprout {
  from { transform: scale(0.3); }
}

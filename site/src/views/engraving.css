svg { display: block; width: 100%; }
path, ellipse { stroke: var(--ink); stroke-width: 1.5; stroke-linecap: round; stroke-linejoin: round; }
.flesh { fill: var(--paper-light); }
.top { fill: #cfac78; }
.bark { fill: #b8935f; }
.fine { fill: none; stroke-width: 0.7; }

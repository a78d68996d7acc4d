svg { display: block; width: 100%; max-width: 30rem; margin-inline: auto; }
path, rect { stroke: var(--ink); stroke-width: 0.9; stroke-linecap: round; stroke-linejoin: round; }
.wood { fill: var(--rule); }
.vacant { fill: none; stroke-dasharray: 1 3; }
.leaving { fill: #962f1b22; stroke: var(--red); stroke-width: 1.2; }
.staying, .stalk { fill: var(--paper-light); }
.top { fill: var(--wash); }

.small-map { width: 116px; aspect-ratio: 1; border: 4px solid #fffdf7; background: var(--rule); box-shadow: 0 1px 4px #2a303a55; }
svg { display: block; width: 100%; height: 100%; }
text { fill: var(--ink); font-family: var(--serif); }
.line { fill: none; stroke-linecap: round; stroke-linejoin: round; vector-effect: non-scaling-stroke; }
.halo { stroke: #fffdf7b0; stroke-width: 3.6; }
.figure { stroke: var(--scarf); stroke-width: 1.6; }
.scale-bar { stroke: var(--ink); }

.pins { position: absolute; inset: 0; pointer-events: none; }
svg { position: absolute; max-width: none; pointer-events: none; }
text { fill: #33281a; stroke: #f6ecd2; stroke-width: 3; stroke-linejoin: round; paint-order: stroke; font-family: var(--serif); font-style: italic; font-weight: bold; cursor: pointer; pointer-events: auto; }

.chart-pin { position: absolute; left: 0; top: 0; display: grid; place-items: center; aspect-ratio: 1; min-height: 0; padding: 0; border-radius: 50%; background: none; color: #33281a; font-family: var(--serif); font-weight: bold; line-height: 1; transform: translate(-50%, -50%); transition: none; isolation: isolate; cursor: pointer; pointer-events: auto; }
.chart-pin::before { content: ""; position: absolute; z-index: -1; inset: 3px; border-radius: 50%; background: #fbf5e6b0; }
.count::before { inset: 2px; border: 1px solid #4a3a28; outline: 1px solid #fbf5e6; background: #fbf5e6e8; }
.chart-pin:hover::before, .chosen::before { outline: 2px solid var(--scarf); background: #fffdf7; }
.star { position: absolute; top: -1px; right: 0; color: var(--scarf); font-size: 13px; -webkit-text-stroke: 2px #fbf5e6; paint-order: stroke; }

.chart { position: relative; flex: none; overflow: clip; outline-offset: -2px; }
.sheet { position: absolute; inset: 0; cursor: grab; touch-action: none; user-select: none; }
.sheet.held { cursor: grabbing; }
.sheet::after { content: ""; position: absolute; inset: 0; box-shadow: inset 0 0 60px #9a6b2a30; pointer-events: none; }

svg { position: absolute; max-width: none; stroke-linejoin: round; pointer-events: none; }
text { fill: #4a3a28; stroke: #f6ecd2; stroke-width: 3; paint-order: stroke; font-family: var(--serif); font-style: italic; text-anchor: middle; }
.title, .north { font-weight: bold; }

.perch { position: absolute; width: 2px; height: 2px; margin: -1px; pointer-events: none; }
.perch :global(svg) { max-width: none; }
.perch :global(.shadow) { display: none; }
.tools { position: absolute; z-index: 1; right: 12px; bottom: 12px; }
.unsaved { position: absolute; inset: 0 0 auto; margin: 0; padding: 2px 12px; background: #f8dfc4; font-size: 12px; pointer-events: none; }

.chart-card { position: absolute; z-index: 2; left: 16px; bottom: 16px; width: min(400px, 100% - 32px); max-height: calc(100% - 32px); overflow-y: auto; border: 1px solid #4a3a28; outline: none; background: var(--paper); box-shadow: 0 3px 12px #2a303a55; }
.at-top { top: 16px; bottom: auto; }
.chart-card :global(.entry) { gap: 12px; padding: 12px; border: 0; }
.chart-card :global(.entry h3) { padding-right: 22px; }
.close { position: absolute; top: 2px; right: 2px; }

h3 { margin: 10px 12px 4px; font: bold 19px var(--serif); }
.choice { display: flex; align-items: center; gap: 10px; width: 100%; padding: 6px 12px; font: 16px var(--serif); text-align: start; }
small { display: block; color: #6b604a; font: 12px var(--font-sans); }

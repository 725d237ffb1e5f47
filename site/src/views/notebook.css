.notebook { display: flex; flex: 1; flex-direction: column; min-width: 0; background: var(--old-paper); box-shadow: inset 8px 0 10px -8px #2a303a66; }
header { display: flex; flex: none; align-items: center; gap: 4px; height: 48px; padding: 8px 12px 0 20px; }
h2 { margin: 0; font: bold 24px var(--serif); }
.tally { margin: 4px auto 0 8px; color: #6b604a; font-size: 13px; }
.wish { margin: 0 20px; font: italic 16px var(--serif); }
.wish strong { color: var(--scarf); }
.risk { margin: 6px 20px 0; color: var(--scarf); font-size: 13px; }
.sections { padding: 0 20px; }
.pages { margin: 0; padding: 0; }
.beside .pages { flex: 1; min-height: 0; overflow-y: auto; }

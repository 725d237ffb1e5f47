.search-bar { display: grid; flex: none; grid-template-columns: minmax(0, 3fr) minmax(0, 2fr); column-gap: 8px; padding: 10px 20px; border-bottom: 1px solid var(--rule); }
input, select { width: 100%; min-width: 0; background-color: #fffdf7; }
.outcome { display: flex; grid-column: 1 / -1; align-items: center; gap: 8px; }
.outcome:has(button) { margin-top: 8px; }
.outcome select { width: auto; }
.found { flex: 1; margin: 0; font: italic 15px/1.1 var(--serif); }

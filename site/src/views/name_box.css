h2, p { margin: 0; }
h2 { font: bold 24px var(--serif); }
p { font: italic 16px/1.3 var(--serif); }
.refusal { color: var(--scarf); font: 14px/1.3 var(--font-sans); }

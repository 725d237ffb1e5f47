/* The button is on the left, or a second press would land on "New country" once this had gone. */
.waiting-name { display: flex; flex: none; flex-direction: row-reverse; align-items: center; gap: 4px; min-height: 48px; padding: 0 12px; background: #f6e3b4; }
p { flex: 1; margin: 0; font: italic 16px/1.15 var(--serif); }
strong { color: var(--scarf); }
button { flex: none; }

/* Three lines fit in the room that a phone has. */
.compact p { font-size: 14px; line-height: 1.1; }

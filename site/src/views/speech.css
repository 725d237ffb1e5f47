.speech { display: flex; flex: none; gap: 10px; padding: 0 20px 0 8px; background: linear-gradient(#cfe6e6, #e9f0e2); }

.bubble {
  position: relative;
  display: flex;
  flex: 1;
  min-width: 0;
  margin: 12px 0;
  border-radius: 16px;
  background: #fffdf7;
  box-shadow: 0 2px 0 #2a303a22;
}

.bubble::before { content: ""; position: absolute; right: 100%; top: 52px; border: 10px solid transparent; border-right: 16px solid #fffdf7; }

.lines { display: grid; flex: 1; align-content: safe center; padding: 8px 20px; overflow-y: auto; font-family: var(--serif); }
h2 { margin: 0 0 2px; color: var(--scarf); font-size: 21px; line-height: 1.2; }
p { margin: 0; font-size: 18px; line-height: 1.33; }

@media (width < 1150px) {
  h2 { font-size: 18px; }
  p { font-size: 16px; line-height: 1.28; }
  .lines { padding: 6px 12px; }
}

@media (width < 540px) or (height < 500px) {
  .speech { padding: 0 8px 0 0; }
  .bubble { margin: 8px 0; }
  .bubble::before { top: 32px; }
  .crowded :is(h2, p) { font-size: 13px; line-height: 1.2; }
}

@media (prefers-reduced-motion: no-preference) {
  span { animation: speak 0.25s backwards; }
}

@keyframes speak { from { color: transparent; } }

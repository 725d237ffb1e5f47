.speech { container-type: size; display: flex; flex: none; gap: 10px; padding: 0 20px 0 8px; background: linear-gradient(#cfe6e6, #e9f0e2); }

.bubble {
  position: relative;
  display: flex;
  flex: 1;
  min-width: 0;
  font-size: 18px;
  margin: 12px 0;
  border-radius: 16px;
  background: #fffdf7;
  box-shadow: 0 2px 0 #2a303a22;
}

.bubble::before { content: ""; position: absolute; right: 100%; top: 52px; border: 10px solid transparent; border-right: 16px solid #fffdf7; }

.lines { display: grid; flex: 1; align-content: safe center; padding: 8px 20px; overflow-y: auto; font-family: var(--serif); }
h2 { margin: 0 0 2px; color: var(--scarf); font-size: calc(21em / 18); line-height: 1.2; }
p { margin: 0; line-height: 1.33; }

@media (width < 1150px) {
  .bubble { font-size: 16px; }
  h2 { font-size: calc(18em / 16); }
  p { line-height: 1.28; }
  .lines { padding: 6px 12px; }
}

.snug { padding: 0 8px 0 0; }
.snug .bubble { margin: 8px 0; }
.snug .bubble::before { top: 32px; }

/* The headline runs on into his words, which saves a line. */
.squeezed .bubble { margin: 4px 0; border-radius: 12px; }
.squeezed .bubble::before { top: 22px; }
.squeezed .lines { display: block; padding: 2px 10px; line-height: 1.2; }
.squeezed h2, .squeezed p { display: inline; font-size: 1em; line-height: inherit; }
.squeezed h2 { margin-right: 0.5em; }
.squeezed :global(.portrait) { width: 100cqh; }

@media (prefers-reduced-motion: no-preference) {
  span { animation: speak 0.25s backwards; }
}

@keyframes speak { from { color: transparent; } }

.pin { position: absolute; display: grid; place-items: center; width: 20px; height: 20px; margin: -10px; color: var(--ink); }

.unnamed {
  width: 20px;
  border-radius: 50%;
  background: #fffdf7d9;
  box-shadow: 0 1px 2px #2a303a66;
  font: bold 13px/20px var(--serif);
  text-align: center;
  cursor: pointer;
}

.name {
  position: absolute;
  font: italic bold 15px/16px var(--serif);
  width: max-content;
  max-width: 300px;
  text-align: center;
  -webkit-text-stroke: 4px var(--paper);
  paint-order: stroke;
  stroke-linejoin: round;
}

.below, .above { left: 50%; translate: -50%; }
.below { top: 100%; }
.above { bottom: 100%; }
.right { left: 22px; }
.left { right: 22px; }

.highlight { position: absolute; max-width: none; overflow: visible; fill: none; stroke-linecap: round; stroke-linejoin: round; }
.halo { stroke: #fffdf7b0; stroke-width: 10; }
.pen { stroke: var(--scarf); stroke-width: 4.5; }

@media (prefers-reduced-motion: no-preference) {
  .pin { animation: appear 0.6s; }
  .highlight path { animation: draw 1.2s ease-out; }
}

@keyframes appear { from { opacity: 0; } }
@keyframes draw { from { stroke-dasharray: 0 1; } to { stroke-dasharray: 1 1; } }

.sky {
  position: relative;
  flex: none;
  overflow: clip;
  background: #dfe6d3;
  cursor: grab;
  touch-action: none;
  user-select: none;
}

.sky.held { cursor: grabbing; }

.sky::after {
  content: "";
  position: absolute;
  inset: 0;
  box-shadow: inset 0 0 22px #2a303a40;
  pointer-events: none;
}

.country { position: absolute; left: 0; top: 0; will-change: transform; }
.tile { position: absolute; max-width: none; }

.sky {
  position: relative;
  flex: none;
  overflow: clip;
  background: #dfe6d3;
  cursor: grab;
  touch-action: none;
  user-select: none;
}

.sky.held { cursor: grabbing; }

.sky::after {
  content: "";
  position: absolute;
  inset: 0;
  box-shadow: inset 0 0 22px #2a303a40;
  pointer-events: none;
}

.country, .lettering { position: absolute; left: 0; top: 0; will-change: transform; }

/* A tile's layers are flattened before it's trimmed, or the sea would show along a blurred edge. */
.tile { position: absolute; max-width: none; overflow: visible; filter: opacity(1); clip-path: inset(0); }

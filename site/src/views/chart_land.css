svg { position: absolute; max-width: none; stroke-linejoin: round; pointer-events: none; will-change: transform; }

/* A patch's layers are flattened before it's trimmed, or the sea would show along a blurred edge. */
.wash { opacity: 0.999; }

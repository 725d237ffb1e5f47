.unseen { display: grid; place-items: center; width: 116px; aspect-ratio: 1; border: 2px dashed #c2b38c; color: #a8986e; }
.unseen :global(svg) { width: 56px; height: 56px; }

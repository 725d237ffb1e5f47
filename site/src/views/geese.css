.geese {
  position: absolute;
  left: 50%;
  top: 50%;
  translate: -50% -50%;
  overflow: visible;
  will-change: rotate;
}

.shadow { translate: -28% -18%; scale: 0.7; filter: brightness(0) blur(2px); opacity: 0.2; }

@media (prefers-reduced-motion: no-preference) {
  .wings { animation: flap 0.55s ease-in-out infinite alternate; }
  .second .wings { animation-delay: -0.2s; }
  .passenger { transform-origin: 44px 0; animation: sway 1.7s ease-in-out infinite alternate; }
}

@keyframes flap { to { transform: scaleY(0.55); } }
@keyframes sway { from { transform: rotate(-6deg); } to { transform: rotate(6deg); } }

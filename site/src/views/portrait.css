.portrait { flex: none; align-self: start; width: min(148px, 21vw); max-height: 100%; }
.mouth, .leg, .eyes { transform-box: fill-box; transform-origin: 50% 15%; }

@media (prefers-reduced-motion: no-preference) {
  .mouth { animation: talk 0.16s ease-in-out 22 alternate; }
  .leg { animation: paddle 1.4s ease-in-out infinite alternate; }
  .thrilled .leg, .cross .leg { animation-duration: 0.25s; }
  .eyes { animation: blink 4.3s infinite; }
}

@keyframes talk { to { transform: scaleY(0.3); } }
@keyframes paddle { from { transform: rotate(-10deg); } to { transform: rotate(12deg); } }
@keyframes blink { 95% { transform: none; } 97% { transform: scaleY(0.15); } }

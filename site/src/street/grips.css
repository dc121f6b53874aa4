.stop { fill: #ff2d1a; opacity: 0.85; pointer-events: none; transform-box: fill-box; transform-origin: center; }

@media (min-width: 761px) and (min-height: 521px) { .stop { scale: 0.6; } }

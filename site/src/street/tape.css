.tapes { pointer-events: none; animation: appear 0.35s; }
@keyframes appear { from { opacity: 0; } }

.gauge { fill: rgb(240 60 45 / 0.5); }
.berth { fill: none; stroke: #1553b8; stroke-width: 12; stroke-dasharray: 30 18; }

.needs { --color: #d02c1f; }
.has { --color: #1553b8; }
.tape path { fill: none; stroke: var(--color); stroke-width: 10; }
.tape path.halo { stroke: white; stroke-width: 22; }
.tape rect { fill: var(--color); stroke: white; stroke-width: 7; }
.tape text { fill: white; font: 700 66px var(--font-sans); text-anchor: middle; }

.overrun { stroke: #ff2d1a; stroke-width: 30; }
.pinch { fill: none; stroke: #ff2d1a; stroke-width: 12; transform-box: fill-box; transform-origin: center; animation: pinch 1.3s ease-out infinite; }
@keyframes pinch { from { scale: 0.5; } to { scale: 1.5; opacity: 0; } }

@media (max-width: 760px) { .figure { scale: 1.4; } }
@media (prefers-reduced-motion: reduce) { .tapes, .pinch { animation: none; } }

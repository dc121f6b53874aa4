.leeway { fill: transparent; cursor: grab; }
:active > .leeway { cursor: grabbing; }

.orbit, .knob, .stop { pointer-events: none; }
.orbit { fill: none; stroke: #1553b8; stroke-dasharray: 40 50; opacity: 0.5; }
.knob circle { fill: #1553b8; }
.knob-arrow { fill: none; stroke: white; stroke-width: 9; stroke-linecap: round; stroke-linejoin: round; }
.stop { fill: #ff2d1a; opacity: 0.85; transform-box: fill-box; transform-origin: center; }

@media (min-width: 761px) and (min-height: 521px) { .knob, .stop { scale: 0.6; } }

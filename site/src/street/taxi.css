.paint { fill: var(--paint, #ffc21a); transition: fill 0.15s; }
.shadow { fill: rgb(0 0 0 / 0.3); }
.glass { fill: #23364a; }
.crease { fill: none; stroke: rgb(120 70 0 / 0.35); stroke-width: 14; stroke-linecap: round; }
.checks { fill: none; stroke: #1b1a22; stroke-width: 60; stroke-dasharray: 60; }
.headlight { fill: #fffbe8; }
.tail-light { fill: #e5392d; }
.floor { fill: url(#mat); }
.doorway { fill: #fffaf0; }
.door-light { fill: url(#door-light); }
.door { fill: #d98f00; }
.post, .trim { fill: #1b1a22; }
.sign rect { fill: var(--sign, #1b1a22); transition: fill 0.3s; }
.sign text { fill: white; font: 800 230px var(--font-sans); text-anchor: middle; }

/* A beam falls on the cab in front, and mustn't take that cab's clicks. */
.beam { pointer-events: none; }

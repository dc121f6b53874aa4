.road { fill: #2b2f3e; }
.slab { fill: #aaa7b2; }
.worn-slab { fill: #a5a2ae; }
.joint { fill: none; stroke: #9996a3; stroke-width: 10; }
.mat { fill: #fffaf0; }
.stud { fill: #efe6d2; }
.curb { stroke: #c6c3cb; stroke-width: 100; stroke-dasharray: 930 14; }
.lane { stroke: #6b6f80; stroke-width: 70; stroke-dasharray: 900 700; }
.manhole { fill: #242735; stroke: #383c4e; stroke-width: 50; }

.shade { fill: rgb(0 0 0 / 0.16); }
.coat { fill: #26304a; }
.sleeve, .scarf { fill: none; stroke-linecap: round; }
.sleeve { stroke: #26304a; stroke-width: 88; }
.scarf { stroke: #f6ecd4; stroke-width: 52; }
.hand { fill: #c98a5e; }
.beret { fill: #d6402f; }

.hailing { transform-origin: 0 185px; animation: hail 0.5s ease-in-out infinite alternate; }
@keyframes hail { from { rotate: -16deg; } to { rotate: 14deg; } }
@media (prefers-reduced-motion: reduce) { .hailing { animation: none; } }

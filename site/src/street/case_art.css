.shell { fill: #17141c; }
.lining { fill: var(--velvet); }

.case-double_bass, .case-sousaphone, .case-alphorn { --velvet: #7d1d35; }
.case-harp, .case-saxophone, .case-balalaika { --velvet: #24407f; }
.case-theorbo, .case-marimba { --velvet: #175a4d; }
.case-serpent { --velvet: #4b2a78; }

.varnish { fill: #d9772b; }
.spruce { fill: #f0cb8a; }
.ebony { fill: #231812; }
.brass { fill: #f2c14e; }
.dark-brass { fill: #c28d24; }
.pearl { fill: #fdf6e6; }
.leather { fill: #b9793f; }
.rose { fill: #231812; stroke: #d9772b; stroke-width: 1.4; }

.ink, .string { fill: none; stroke-linecap: round; stroke-linejoin: round; }
.ink { stroke: #231812; }
.string { stroke: #fff3d9; stroke-width: 0.55; }
.brassy { stroke: #f2c14e; }
.pearly { stroke: #fdf6e6; }
.spruce-line { stroke: #f0cb8a; }
.varnish-line { stroke: #d9772b; }

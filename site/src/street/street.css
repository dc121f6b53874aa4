.street { display: block; width: 100%; height: 100%; background: #2b2f3e; user-select: none; }
.luggage { pointer-events: none; transition: opacity 0.4s; }
.luggage.lifted { opacity: 0.7; }
.bay { cursor: pointer; }
@media (hover: hover) { .bay:hover { --paint: #ffd968; } }

/* Each cab drives up nose first, which in its own frame is toward -x. */
.parking { animation: pull-up 0.9s cubic-bezier(0.15, 0.8, 0.25, 1); }
@keyframes pull-up { from { translate: 11000px 500px; } }

.camera { transition: transform 0.9s cubic-bezier(0.4, 0, 0.2, 1); }
.bay.fits { --sign: #0f7a52; }
.bay.fails { --sign: #c42f24; }
.trail { fill: rgb(200 110 20 / 0.14); pointer-events: none; transition: opacity 0.6s; }
.trail.faded { opacity: 0.45; }

.hands-on { touch-action: none; }
.hands-on .camera { transition-duration: 0.25s; }
.bay.ignored { --paint: var(--taxi); cursor: default; }
.chalk { fill: white; opacity: 0.55; }

.jolted { animation: jolt 0.35s; }
@keyframes jolt { 20% { translate: 8px 26px; } 50% { translate: -4px -10px; } 75% { translate: 0 6px; } }

@media (prefers-reduced-motion: reduce) {
  .parking, .jolted { animation: none; }
  .camera { transition: none; }
}

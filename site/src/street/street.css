.street { display: block; width: 100%; height: 100%; background: #2b2f3e; user-select: none; }
.luggage { pointer-events: none; }
.bay { cursor: pointer; }
@media (hover: hover) { .bay:hover { --paint: #ffd968; } }

/* Each cab drives up nose first, which in its own frame is toward -x. */
.parking { animation: pull-up 0.9s cubic-bezier(0.15, 0.8, 0.25, 1); }
@keyframes pull-up { from { translate: 11000px 500px; } }
@media (prefers-reduced-motion: reduce) { .parking { animation: none; } }

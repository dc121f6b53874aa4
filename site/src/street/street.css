.street { display: block; width: 100%; height: 100%; background: #2b2f3e; user-select: none; }
.luggage { pointer-events: none; }
.bay { cursor: pointer; }
@media (hover: hover) { .bay:hover { --paint: #ffd968; } }

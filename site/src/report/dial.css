.dial { width: min(100%, 25rem, 52dvh); }
.band { fill: none; stroke: var(--tone); stroke-width: 20; }
.mild { opacity: 0.55; }
text { fill: var(--muted-foreground); font-size: 9px; text-anchor: middle; }
.end { fill: var(--tone); font-size: 11px; font-weight: 700; }
.hub { fill: var(--taxi); }
.needle { fill: white; animation: settle 1.6s ease-out; }

@keyframes settle {
  0% { rotate: -60deg; }
  30% { rotate: 28deg; }
  55% { rotate: -12deg; }
  78% { rotate: 5deg; }
}

@media (prefers-reduced-motion: reduce) { .needle { animation: none; } }

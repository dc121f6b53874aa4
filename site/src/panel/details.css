.details { display: grid; gap: 0.5rem; padding-top: 1rem; border-top: 1px solid #2c3040; }
h3, p { margin: 0; }
h3 { font-size: 1rem; }
h3 small { margin-left: 0.3rem; color: var(--muted-foreground); font-size: 0.85rem; font-weight: 400; }
.hint { color: var(--muted-foreground); font-size: 0.85rem; }

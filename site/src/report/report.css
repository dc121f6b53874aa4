.report {
  grid-area: stage;
  display: grid;
  grid-auto-rows: max-content;
  align-content: safe center;
  justify-items: center;
  gap: 1.1rem;
  padding: 1.5rem;
  overflow-y: auto;
  background: #2b2f3e;
}

hgroup { display: grid; gap: 0.3rem; text-align: center; }
hgroup:focus-visible { outline: none; }
hgroup h2 { margin: 0; color: var(--taxi); font: 700 clamp(1.8rem, 4vw, 2.8rem) / 1.1 var(--font-heading); }
hgroup p { margin: 0; }
.finding { color: white; font-size: 1.15rem; }
.motto { color: #b9bdcc; font-style: italic; }

ol {
  display: grid;
  grid-template-columns: repeat(5, minmax(0, 1fr));
  gap: 0.6rem;
  width: min(100%, 52rem);
  margin: 0;
  padding: 0;
  list-style: none;
}

li { margin: 0; }

.tile {
  position: relative;
  grid-template-columns: 100%;
  gap: 0;
  display: grid;
  width: 100%;
  height: 100%;
  padding: 0 0 0.5rem;
  overflow: hidden;
  border-radius: 10px;
  background: var(--night);
  text-align: center;
  cursor: pointer;
}
.tile > svg { width: 100%; height: auto; margin-bottom: 0.4rem; background: #aaa7b2; }
.tile:hover > svg { background: #c6c3cb; }
.tile strong { color: var(--tone); font-size: 0.85rem; }
.tile small { color: var(--muted-foreground); }
.by-hand {
  position: absolute;
  top: 0;
  right: 0;
  display: flex;
  align-items: center;
  gap: 0.2rem;
  padding: 0.1rem 0.4rem;
  border-bottom-left-radius: 8px;
  background: var(--taxi);
  color: var(--ink);
  font-size: 0.7rem;
  font-weight: 700;
}

.receipt-title { margin: 1rem 0 0; font-size: 1.75rem; }
.receipt { display: grid; margin: 0; }
.receipt div { display: flex; justify-content: space-between; padding: 0.7rem 0; border-bottom: 1px dashed #383c4e; }
.receipt dt { color: var(--foreground); font-size: 1rem; }
.receipt dd { margin: 0; color: var(--tone, white); font-size: 1rem; font-weight: 700; }
.small-print { margin: 0; color: var(--muted-foreground); font-size: 0.85rem; }

.again { margin-top: auto; }

@media (max-width: 760px) {
  .report { padding: 1rem; }
  ol { grid-template-columns: repeat(2, minmax(0, 1fr)); }
  .tile > svg { height: 3.4rem; }
}

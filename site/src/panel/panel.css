.progress p {
  display: flex;
  justify-content: space-between;
  margin: 0 0 0.5rem;
  color: var(--muted-foreground);
  font-size: 0.85rem;
  font-weight: 600;
}
.margin { color: var(--taxi); }
.progress ol { display: flex; gap: 4px; margin: 0; padding: 0; list-style: none; }
.progress li { flex: 1; height: 7px; margin: 0; border-radius: 4px; background: var(--tone, #383c4e); }
.progress li.now.waiting { background: white; }

/* The prompt keeps its height, so that the cabs' buttons never move under the pointer. */
.prompt { display: grid; align-content: center; gap: 0.35rem; min-height: 6.6rem; }
.prompt h2 { margin: 0; font-size: 1.75rem; line-height: 1.12; }
.prompt p { margin: 0; color: var(--muted-foreground); }

.rank { display: grid; grid-template-columns: 1fr 1fr; gap: 0.6rem; }

.cab {
  position: relative;
  display: grid;
  place-content: center;
  gap: 0.1rem;
  height: 4.8rem;
  border: 2px solid transparent;
  border-radius: 12px;
  background: var(--taxi);
  color: var(--ink);
  text-align: center;
  cursor: pointer;
}
.cab:hover { filter: brightness(1.12); }
.cab strong { font-size: 1.7rem; font-weight: 800; line-height: 1.1; }
.cab small { color: inherit; font-size: 0.85rem; font-weight: 600; }
.cab.fits { background: #16352f; color: var(--good); }
.cab.fails { background: #3c2029; color: var(--bad); }
.cab.passed { opacity: 0.3; cursor: default; }
.cab.watched { border-color: currentColor; }

.key { position: absolute; top: 0.4rem; left: 0.5rem; }
.key :global(kbd) { border: 0; background: none; box-shadow: none; color: rgb(0 0 0 / 0.6); font-weight: 700; }
.tag {
  position: absolute;
  top: -0.55rem;
  left: 0.6rem;
  padding: 0 0.45rem;
  border-radius: 99px;
  background: white;
  color: var(--ink);
  font-size: 0.62rem;
  font-weight: 700;
  letter-spacing: 0.04em;
  line-height: 1rem;
  text-transform: uppercase;
}
.tag.best { background: var(--taxi); }

.meter { display: flex; align-items: center; gap: 0.8rem; color: var(--taxi); }
.meter.urgent { color: var(--bad); }
.meter span { min-width: 4ch; font: 700 1.6rem ui-monospace, monospace; text-align: right; white-space: nowrap; }
.track { flex: 1; height: 14px; overflow: hidden; border-radius: 7px; background: #383c4e; }
.track div { height: 100%; background: currentColor; }

@media (max-width: 760px), (max-height: 520px) {
  .prompt { min-height: 4.9rem; }
  .prompt h2 { font-size: 1.3rem; }
  .cab { height: 3.9rem; }
  .tag { left: 0.3rem; padding: 0 0.35rem; font-size: 0.56rem; line-height: 0.9rem; }
  .cab strong { font-size: 1.3rem; }
}

/* The cabs' buttons go in one row, so that the meter stays in view. style.css has the same condition. */
@media (max-width: 760px) and (max-height: 720px) and (orientation: portrait), (max-height: 400px) {
  .prompt { min-height: 4.1rem; gap: 0.2rem; }
  .prompt h2 { font-size: 1.15rem; }
  .prompt p { font-size: 0.85rem; line-height: 1.3; }
  .rank { grid-template-columns: repeat(4, minmax(0, 1fr)); gap: 0.35rem; }
  .cab { padding: 0; white-space: normal; }
  .cab small { font-size: 0.7rem; line-height: 1.1; }
  .tag { left: 50%; padding: 0 0.25rem; letter-spacing: 0; white-space: nowrap; translate: -50%; }
}

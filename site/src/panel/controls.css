.controls {
  position: absolute;
  inset: auto 0.6rem 1rem;
  display: flex;
  flex-wrap: wrap;
  align-items: center;
  justify-content: center;
  container-type: inline-size;
  gap: 0 0.4rem;
  max-width: 35rem;
  margin-inline: auto;
  padding: 0.25rem 0.5rem;
  border-radius: 99px;
  background: rgb(23 25 35 / 0.92);
}

input { flex: 1 1 4.5rem; min-width: 0; accent-color: var(--taxi); }
button { border-radius: 99px; }
.offer { border-color: transparent; background: none; color: var(--taxi); font-weight: 700; }

@media (max-width: 760px) {
  .controls { inset: auto 0 0; max-width: none; padding-block: 0; border-radius: 0; }
}

/* The slider needs the room more than these words and icons do. */
@container (max-width: 27rem) {
  .back, .offer { padding-inline: 0.4rem; }
  .back span { position: absolute; width: 1px; overflow: hidden; clip-path: inset(50%); }
  .offer :global(svg) { display: none; }
}

:global(.try) .controls { position: static; width: 100%; padding-block: 0; background: none; }

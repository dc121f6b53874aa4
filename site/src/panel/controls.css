.controls {
  position: absolute;
  inset: auto 0.6rem 1rem;
  display: flex;
  align-items: center;
  gap: 0.4rem;
  max-width: 27rem;
  margin-inline: auto;
  padding: 0.25rem 0.5rem;
  border-radius: 99px;
  background: rgb(23 25 35 / 0.92);
}

input { flex: 1; min-width: 0; accent-color: var(--taxi); }
button { border-radius: 99px; }

@media (max-width: 760px) {
  .controls { inset: auto 0 0; max-width: none; padding-block: 0; border-radius: 0; }
}

.try { display: grid; gap: 0.2rem; padding: 0.6rem 0.5rem; background: #1f2230; container-type: inline-size; }
.try:focus-visible { outline: none; }
p { display: grid; align-content: center; min-height: 2.5em; margin: 0; color: #c5c8d4; line-height: 1.25; text-align: center; }
strong { color: var(--good); font-size: 1.15em; line-height: 1.05; }

/* An unseen copy of the hint keeps its room, so that the picture doesn't move. */
.no-push { grid-area: 1 / 1; align-self: center; color: var(--taxi); font-weight: 700; }
p:has(.no-push)::after { grid-area: 1 / 1; content: attr(data-hint); visibility: hidden; }

.buttons { display: flex; justify-content: center; gap: 0.4rem; }
button { border-radius: 99px; touch-action: manipulation; }

@media (max-width: 760px), (max-height: 520px) {
  .try { gap: 0; padding: 0.2rem 0.3rem 0; }
  p { font-size: 0.75rem; }
}

@container (max-width: 22rem) {
  button { padding-inline: 0.5rem; }
  button :global(svg) { display: none; }
}

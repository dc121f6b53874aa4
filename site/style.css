@import "stet/look";

@palette { color: #ffc21a; gray: cool }

:root {
  --taxi: #ffc21a;
  --ink: #1b1a22;
  --night: #171923;
  --good: #5fe0a8;
  --bad: #ff8a7e;
  --cool: #7dbcff;
  --radius: 10px;
  --font-size: 15px;
  --font-heading: "Iowan Old Style", "Palatino Linotype", Palatino, Georgia, serif;
}

body { background: var(--night); }

.spot-on { --tone: var(--good); }
.hopeful { --tone: var(--bad); }
.careful { --tone: var(--cool); }

main {
  display: grid;
  grid-template: "stage header" auto "stage panel" minmax(0, 1fr) / minmax(0, 1fr) clamp(20rem, 30vw, 25rem);
  height: 100dvh;
  background: var(--night);
}

main > header {
  grid-area: header;
  display: flex;
  align-items: center;
  justify-content: space-between;
  padding: 1.4rem 1.5rem 0.6rem;
  background: repeating-conic-gradient(var(--taxi) 0 25%, var(--ink) 0 50%) 0 0 / 12px 12px repeat-x;
}

h1 { margin: 0; color: var(--taxi); font-size: 1.25rem; }

.stage { grid-area: stage; position: relative; min-height: 0; }
.stage.trying { display: grid; grid-template: minmax(0, 1fr) auto / minmax(0, 1fr); }

.panel {
  grid-area: panel;
  display: flex;
  flex-direction: column;
  gap: 1rem;
  padding: 0.6rem 1.5rem 1.5rem;
  overflow-y: auto;
}

.panel > * { flex: none; }

button.onward {
  height: 3.2rem;
  border-color: transparent;
  background: var(--taxi);
  color: var(--ink);
  font-size: 1.1rem;
  font-weight: 700;
}

button.onward.quiet { background: #2c3040; color: white; }
button.onward:hover { filter: brightness(1.1); }

:focus-visible { outline: 2px solid white; outline-offset: 2px; }

@media (max-height: 520px) {
  main > header { padding-block: 0.8rem 0; }
  .panel { gap: 0.5rem; padding-block: 0.2rem 0.8rem; }
}

@media (max-width: 760px) and (orientation: portrait) {
  main {
    grid-template: "header" auto "stage" auto "panel" 1fr / minmax(0, 1fr);
    height: auto;
    min-height: 100dvh;
  }

  main > header { padding: 0.8rem 0.5rem 0 1rem; }
  h1 { font-size: 1.05rem; }

  /* The street leaves room for the panel, as far down as the meter or the button in its place. */
  .stage { --height: max(12rem, min(84vw, 52dvh, 100dvh - var(--needed, 24.5rem))); height: var(--height); }

  /* A try needs all the room that it can get, so it takes that of the shift's progress. */
  .stage.trying { height: calc(var(--height) + 2.8rem); }
  .stage.trying + .panel .progress { display: none; }
  .panel { gap: 0.6rem; padding: 0.7rem 1rem 1rem; overflow: visible; }
}

/* A touch screen's buttons are taller, and a phone's header has no room to grow. */
@media (pointer: coarse) and (max-width: 760px), (pointer: coarse) and (max-height: 520px) {
  main > header button { z-index: 1; margin-block: -6px; border: 6px solid transparent; border-radius: 14px; background-clip: padding-box; }
}

/* The panel is at its shortest here. panel.css and welcome.css have the same condition. */
@media (max-width: 760px) and (max-height: 720px) and (orientation: portrait), (max-height: 400px) {
  main { --needed: 18.5rem; }
  main:has(.introduction) { --needed: 21rem; }
  button.onward { height: 2.75rem; }
}

/* Toasts keep clear of the panel's buttons. */
.toasts { --toasts-inset: auto auto 1rem 1rem; }

.score {
  display: grid;
  grid-template-columns: repeat(auto-fill, minmax(min(16rem, 100%), 1fr));
  gap: 0.75rem;
  margin: 0;
  padding: 0;
  list-style: none;
  outline: none;
}

.score:not(:has(li)) { display: none }

li {
  container-type: inline-size;
  display: grid;
  grid-template-columns: auto 1fr;
  align-content: start;
  gap: 0.15rem 0.6rem;
  margin: 0;
  padding: 0.35rem 0.8rem 0.25rem;
  /* A slow tap's thread can start well outside the bar. */
  overflow: clip;
  border-radius: var(--radius);
  background: #faf0d9;
  box-shadow: 0 3px 10px #0005;
  color: #5d4426;
  --muted-foreground: #5d4426;
}

li > * { grid-column: 1 / -1 }

header { display: flex; align-items: center; gap: 0 0.6rem; min-height: 2rem; white-space: nowrap }
h2 { margin: 0; font-family: var(--font-heading); font-size: 1.25rem; font-style: italic; color: var(--ink) }
.facts { display: flex; flex-wrap: wrap; gap: 0 0.5rem; line-height: 1.15 }
p, span { font-size: 0.82rem; font-variant-numeric: tabular-nums }

button { color: inherit }
header button { margin-inline: auto -0.4rem }
button:hover { background: #ecdab2 }
button:focus-visible, summary:focus-visible { outline-color: var(--ink) }

.entry { justify-self: start; margin: 0 0 0.1rem; font-size: 0.9rem; font-weight: 600 }
.moves { display: flex; gap: 0.4rem; margin: 0 0 0.2rem }
.moves button { flex: auto; min-height: 1.9rem; padding: 0 0.4rem; background: #f0dfba; box-shadow: inset 0 0 0 1px #cdb484 }
.moves button:hover { background: #e6cf9f }

.segmented { display: flex; grid-column: 1; align-self: start; gap: 0; margin: 0; padding: 0; background: #f0dfba }
.segmented button { flex: none; min-height: 1.5rem; padding: 0 0.5rem; border-radius: inherit; font-size: 0.82rem }
.segmented [aria-pressed=true] { background: var(--ink); color: #fff; box-shadow: none; outline-offset: 2px }
.resting { grid-column: 2; place-self: center end; font-weight: 600; font-style: italic; color: var(--ink) }

details { padding: 0; border: 0 }
summary { min-height: 1.6rem; margin: 0; padding: 0; font-size: 0.82rem; font-weight: normal }
details p { margin: 0 0 0.35rem }

li > svg {
  width: 100%;
  overflow: visible;
  fill: none;
  cursor: ew-resize;
  touch-action: pan-y pinch-zoom;
  user-select: none;
}

.step { stroke: #ddc9a1 }
.step.beat { stroke: #9b7c4f; stroke-width: 1.5 }
.nudge { stroke: var(--ink); stroke-linecap: round; opacity: 0.65 }
.heel, .first { fill: var(--ink) }
.toe { fill: #faf0d9; stroke: var(--ink); stroke-width: 2.2 }
.playhead { stroke: #e59a12; stroke-width: 2.5; stroke-linecap: round }

/* A wide card, as on a phone, needs no row of its own for the choice. */
@container (width >= 19rem) {
  .entry, .resting { grid-row: 3 }
  details { grid-column: 2 }
  summary { line-height: 1.15 }
}

/* These are big enough for a thumb. */
@media (width < 700px), (any-pointer: coarse) {
  header button, .moves button, .segmented button, summary { min-width: 44px; min-height: 44px }
  li { padding-bottom: 0.6rem }
  header button { margin-inline-end: -0.8rem }
}

@import "stet/look";

@palette { color: #14657f; gray: warm }

:root {
  --font-heading: "Iowan Old Style", "Palatino Linotype", Palatino, Georgia, serif;
  --ink: #17394b;
  --faded-ink: #5a6a70;
  --paper: #f8f2e5;
  background: var(--paper);
}

main {
  max-width: 1920px;
  margin-inline: auto;
  color: var(--ink);
  background: var(--paper);
}

/* A swipe on the picture digs or blows, so there has to be a strip under it where one scrolls. The
   harbor is as wide as the picture, and its masts and roofs need 36% of that in height. So in a low
   window, the picture is narrower than the page. */
.stage {
  --greatest-height: calc(100svh - 48px);
  position: relative;
  container-type: inline-size;
  max-width: calc(var(--greatest-height) / 0.36);
  margin-inline: auto;
}

.stage canvas {
  display: block;
  width: 100%;
  height: clamp(min(36vw, 690px), 100svh - 17rem, 75vw);
  max-height: var(--greatest-height);
  cursor: ew-resize;
  touch-action: none;
  user-select: none;
}

.stage canvas.grabbable { cursor: grab; }
.stage canvas.digging { cursor: crosshair; }
.stage canvas.hauling { cursor: grabbing; }

.stage header {
  position: absolute;
  inset: clamp(0.6rem, 1.8cqw, 1.5rem) 1rem auto;
  text-align: center;
  pointer-events: none;
  user-select: none;
}

h1 {
  margin: 0;
  font-size: clamp(1.4rem, 3cqw, 2.6rem);
  font-style: italic;
  font-weight: 600;
}

.toolbar {
  display: flex;
  flex-wrap: wrap;
  align-items: center;
  justify-content: space-between;
  gap: 0.6rem 1.5rem;
  padding: 0.7rem 1.25rem;
  border-bottom: 1px solid #e0d5bd;
  --gap: 0.5rem;
}

.toolbar [aria-pressed="true"] {
  color: white;
  background: var(--ink);
}

.wind {
  width: 11rem;
  font-weight: 600;
  font-variant-numeric: tabular-nums;
  text-align: center;
  white-space: nowrap;
}

.panels {
  display: grid;
  grid-template-columns: minmax(0, 5fr) minmax(23rem, 3fr) minmax(0, 6fr);
  gap: 1.25rem 1.75rem;
  padding: 0.9rem 1.25rem 1rem;
}

.panels h2 {
  margin: 0 0 0.4rem;
  font-family: var(--font-heading);
  font-size: 1.25rem;
}

.panels header {
  display: flex;
  flex-wrap: wrap;
  align-items: baseline;
  justify-content: space-between;
  column-gap: 1rem;
}

.panels p { margin: 0; }

.panels ul {
  margin: 0;
  padding: 0;
  list-style: none;
}

.panels li {
  display: flex;
  align-items: center;
  gap: 0.55rem;
  margin: 0;
  padding-block: 0.5rem;
  border-top: 1px solid #e6dcc6;
}

/* A little hull, in the boat's own color. */
.fleet li::before {
  content: "";
  flex: none;
  width: 1.3rem;
  height: 0.6rem;
  border: 1px solid rgb(0 0 0 / 0.3);
  border-radius: 0 0 0.9rem 0.5rem;
  background: var(--hull);
}

.fleet .dinghy { --hull: #e2553d; }
.fleet .sloop { --hull: #fffaf0; }
.fleet .trawler { --hull: #f2b02e; }
.fleet .launch { --hull: #23705a; }
.fleet .state { margin-inline-start: auto; color: #14657f; text-align: end; line-height: 1.1; }
.fleet .aground { color: #8a4a14; font-weight: 600; }
.panels .fleet li { padding-block: 0.3rem; }
.handles { display: flex; flex: none; gap: 0.25rem; }
.handles .moor { width: 4.8rem; padding-inline: 0; }

.chart {
  display: flex;
  gap: 0.5rem;
  height: 7.1rem;
}

.chart svg { flex: 1; min-width: 0; height: 100%; }
.chart .scale { display: grid; align-items: center; line-height: 1; }
.chart .scale, .times, .legend { color: var(--faded-ink); font-size: 0.75rem; }

.chart path {
  fill: none;
  stroke: currentColor;
  stroke-width: 2;
  stroke-linejoin: round;
  vector-effect: non-scaling-stroke;
}

.chart .rule { color: #e0d5bd; stroke-width: 1; }
.times { display: flex; justify-content: space-between; padding-inline-start: 1.8rem; }
.legend { display: flex; justify-content: end; gap: 1.25rem; }
.legend > span { display: flex; align-items: center; gap: 0.4rem; }
.legend .sample { width: 1.4rem; border-top: 2px solid; }
.west { color: #b34a2e; font-weight: 600; }
.east { color: #14657f; font-weight: 600; }

.hint {
  margin: 0.2rem 0 0;
  font-size: clamp(0.85rem, 1.35cqw, 1.2rem);
  text-wrap: balance;
}

.boat-hint { margin: 0.1rem 0 0; font-size: clamp(0.8rem, 1.15cqw, 1rem); }

/* A low sky has room for only one line above the masts. */
@media (max-height: 38rem) and (orientation: landscape) {
  .hint, .boat-hint { display: inline; margin-inline: 0.15em; font-size: clamp(0.8rem, 1.35cqw, 1.2rem); }
}

.feats {
  display: grid;
  grid-auto-flow: column;
  grid-auto-columns: 1fr;
  grid-template-rows: repeat(5, auto);
  column-gap: 1rem;
}

.panels .feats li { padding-block: 0.3rem; }
.feats svg { flex: none; color: #a3977c; }
.feats .done, .feats .done svg { color: #1f6b52; }
.toasts { --toasts-inset: 1rem 1rem auto auto; }

.pool-levels, .turn-sideways { display: none; }

/* This keeps the toolbar on one row, down to the width at which it's centered. */
@media (max-width: 81rem) {
  .toolbar { column-gap: 0.5rem; --gap: 0.25rem; }
  .toolbar button { padding-inline: 0.5rem; }
}

@media (max-width: 78rem) {
  .panels { grid-template-columns: minmax(0, 3fr) minmax(21rem, 2fr); }
  .panels > :last-child { grid-column: 1 / -1; }
}

@media (max-width: 74rem) {
  .toolbar { justify-content: center; }
}

@media (max-width: 40rem) {
  /* The words in the sky don't shrink with the harbor, and mustn't cover its boats. */
  .stage canvas { min-height: min(27vw + 6.5rem, var(--greatest-height)); }
  .panels { grid-template-columns: minmax(0, 1fr); padding-inline: 1rem; }
  /* The boats' buttons come first, so that the picture is in view while they're pressed. */
  .panels > :has(.fleet) { order: -1; }
  .feats { display: block; }
  .toolbar { padding-inline: 0.5rem; }
  .toolbar button { font-size: 0.85rem; }
  /* The last row has room for its buttons' words, but not for their icons too. */
  .toolbar > :last-child { --gap: 0rem; }
  .toolbar .ghost:not(.icon) svg { display: none; }
  .wind { width: 5.5rem; font-size: 0.8rem; line-height: 1.2; white-space: normal; }
  .toasts { --toasts-inset: auto 1rem 1rem auto; }
}

@media (max-width: 23rem) {
  .toolbar .segmented { flex-wrap: wrap; justify-content: center; }
  .toolbar .segmented button { padding-inline: 0.25rem; }
  /* A boat's state goes under her name, to leave room for her buttons. */
  .panels .fleet li { display: grid; grid-template-columns: auto 1fr auto; row-gap: 0; }
  .fleet .state { grid-area: 2 / 2; margin: 0; text-align: start; }
  .fleet li::before { grid-row: span 2; }
  .fleet .handles { grid-area: 1 / 3 / span 2; }
}

/* A tag's letters are under 11px in a picture narrower than 1148px, as it is in a window under 462px
   high. The rest is for a scroll bar. */
@media (max-width: 1200px), (max-height: 480px) {
  /* A row is as high with no pools as with some, so that the buttons below stay put. */
  .pool-levels {
    display: flex;
    flex-wrap: wrap;
    justify-content: center;
    gap: 0.3rem;
    margin: 0.5rem 0.5rem 0;
    font-size: max(0.8rem, 11px);
    line-height: 1.4rem;
  }

  .pool-levels span {
    padding-inline: 0.5rem;
    border-radius: 0.7rem;
    color: #c9f5ee;
    background: var(--ink);
    font-weight: 600;
  }
}

@media (max-width: 40rem) and (orientation: portrait) {
  .turn-sideways {
    display: block;
    margin: 0.5rem 0 0;
    color: var(--faded-ink);
    font-size: 0.8rem;
    text-align: center;
  }
}

dialog h2 { font-family: var(--font-heading); font-size: 1.4rem; outline: none; }
dialog p { color: inherit; }

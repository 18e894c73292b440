@import "stet/look";

@palette { color: #14657f; gray: warm }

:root {
  --font-heading: "Iowan Old Style", "Palatino Linotype", Palatino, Georgia, serif;
  --ink: #17394b;
  --paper: #f8f2e5;
}

body { background: var(--paper); }

main {
  max-width: 1920px;
  margin-inline: auto;
  color: var(--ink);
  background: var(--paper);
}

.stage { position: relative; }

/* The harbor is as wide as the canvas, so the least height is what its masts and roofs need. */
.stage canvas {
  display: block;
  width: 100%;
  height: clamp(min(36vw, 690px), 100svh - 17rem, 75vw);
  cursor: ew-resize;
  touch-action: none;
  user-select: none;
}

.stage canvas.digging { cursor: crosshair; }

.stage header {
  position: absolute;
  inset: clamp(0.6rem, 1.8vw, 1.5rem) 1rem auto;
  text-align: center;
  pointer-events: none;
  user-select: none;
}

h1 {
  font-size: clamp(1.4rem, 3vw, 2.6rem);
  font-style: italic;
  font-weight: 600;
}

.toolbar {
  display: flex;
  flex-wrap: wrap;
  align-items: center;
  justify-content: space-between;
  gap: 0.6rem 1.5rem;
  padding: 0.7rem 1.25rem;
  border-bottom: 1px solid #e0d5bd;
  --gap: 0.5rem;
}

.toolbar [aria-pressed="true"] {
  color: white;
  background: var(--ink);
}

.wind {
  width: 11rem;
  font-weight: 600;
  font-variant-numeric: tabular-nums;
  text-align: center;
  white-space: nowrap;
}

.panels {
  display: grid;
  grid-template-columns: minmax(0, 5fr) minmax(15rem, 2.4fr) minmax(0, 5fr);
  gap: 1.25rem 2.25rem;
  padding: 0.9rem 1.25rem 1rem;
}

.panels h2 {
  margin: 0 0 0.4rem;
  font-size: 1.15rem;
}

.panels ul {
  margin: 0;
  padding: 0;
  list-style: none;
}

.fleet li {
  display: flex;
  align-items: center;
  gap: 0.55rem;
  margin: 0;
  padding-block: 0.5rem;
  border-top: 1px solid #e6dcc6;
  white-space: nowrap;
}

/* A little hull, in the boat's own color. */
.fleet li::before {
  content: "";
  width: 1.3rem;
  height: 0.6rem;
  border: 1px solid rgb(0 0 0 / 0.3);
  border-radius: 0 0 0.9rem 0.5rem;
  background: var(--hull);
}

.fleet .dinghy { --hull: #e2553d; }
.fleet .sloop { --hull: #fffaf0; }
.fleet .trawler { --hull: #f2b02e; }
.fleet .launch { --hull: #23705a; }
.fleet .state { margin-inline-start: auto; color: #14657f; }
.fleet .aground { color: #8a4a14; font-weight: 600; }

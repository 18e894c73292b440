@import "stet/look";

@palette { color: #14657f; gray: warm }

:root {
  --font-heading: "Iowan Old Style", "Palatino Linotype", Palatino, Georgia, serif;
  --ink: #17394b;
  --paper: #f8f2e5;
}

body { background: var(--paper); }

main {
  max-width: 1920px;
  margin-inline: auto;
  color: var(--ink);
  background: var(--paper);
}

.stage { position: relative; }

/* The harbor is as wide as the canvas, so the least height is what its masts and roofs need. */
.stage canvas {
  display: block;
  width: 100%;
  height: clamp(min(36vw, 690px), 100svh - 17rem, 75vw);
  touch-action: none;
  user-select: none;
}

.stage header {
  position: absolute;
  inset: clamp(0.6rem, 1.8vw, 1.5rem) 1rem auto;
  text-align: center;
  pointer-events: none;
  user-select: none;
}

h1 {
  font-size: clamp(1.4rem, 3vw, 2.6rem);
  font-style: italic;
  font-weight: 600;
}

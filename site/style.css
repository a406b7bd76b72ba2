@import "stet/look";

@palette { color: #5ec8e8; gray: cool }

:root {
  --radius: 10px;
  --font-sans: ui-rounded, "Avenir Next", "Segoe UI", system-ui, sans-serif;
  --font-heading: "Iowan Old Style", "Palatino Linotype", Palatino, Georgia, serif;
  --night: #081226;
  --panel: #0e1d38;
  --edge: #22395e;
  --frost: #e6f2fc;
  --haze: #9db6d4;
  --lamp: #ffd682;
}

body { margin: 0; background: var(--night); }

.game {
  display: grid;
  grid-template:
    "header header" auto
    "stage party" minmax(15rem, 1fr)
    "dock party" auto / minmax(0, 1fr) 17.5rem;
  height: 100dvh;
  color: var(--frost);
  background: var(--night);
}

.game > header {
  grid-area: header;
  display: flex;
  gap: 0.25rem 1rem;
  align-items: center;
  padding: 0.5rem 1rem;
  border-bottom: 1px solid var(--edge);
}
.game h1 { margin: 0; font-size: 1.45rem; font-weight: 600; white-space: nowrap; }
.bridge-name { margin: 0; color: var(--haze); }

/* The canvas is out of the flow, so that its own size never feeds back into the grid's. */
.stage { grid-area: stage; position: relative; }
.stage canvas { position: absolute; inset: 0; width: 100%; height: 100%; touch-action: none; }

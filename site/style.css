@import "stet/look";

@palette { color: #ffb84d; gray: cool }

:root {
  --radius: 12px;
  --font-heading: "Iowan Old Style", "Palatino Linotype", Palatino, Georgia, serif;
  --lamplight: #ffd596;
  --match: #8fe3b4;
  --panel: rgb(20 25 52 / 0.82);
  --panel-edge: rgb(170 185 255 / 0.16);
}

body {
  background: #0b1029 linear-gradient(#0a0e28, #1b2150 60%, #2b2a55) fixed;
}

canvas {
  display: block;
  width: 100%;
  user-select: none;
  -webkit-tap-highlight-color: transparent;
}

/* The page */

.camp {
  display: grid;
  align-content: start;
  gap: 8px;
  max-width: 1280px;
  min-height: 100dvh;
  margin: auto;
  padding: 14px 28px 20px;
  background: none;
}

.camp > header {
  display: flex;
  flex-wrap: wrap;
  align-items: center;
  gap: 8px 14px;
}

h1 {
  margin-inline-end: auto;
  color: var(--lamplight);
  font-size: 1.9rem;
  font-weight: 600;
  text-shadow: 0 0 24px rgb(255 170 70 / 0.45);
}

main {
  display: grid;
  grid-template-columns: minmax(0, 640px) minmax(360px, 540px);
  align-items: start;
  justify-content: center;
  gap: 32px;
}

/* The workbench */

.bench {
  display: grid;
  gap: 10px;
  padding: 16px 18px;
  border: 1px solid var(--panel-edge);
  border-radius: 20px;
  background: var(--panel);
}

.tally {
  display: grid;
  grid-auto-columns: 1fr;
  grid-auto-flow: column;
  margin: 0;
  text-align: center;
}

.tally div + div { border-inline-start: 1px solid var(--panel-edge) }
.tally dt { color: var(--muted-foreground); font-size: 0.8rem }
.tally dd { margin: 0; font: 600 1.35rem var(--font-heading) }
.tally .even dd { color: var(--match) }

#model {
  background: radial-gradient(closest-side, rgb(255 200 120 / 0.13), transparent);
  cursor: grab;
  touch-action: none;
}

.tools { display: flex; align-items: center; gap: 2px }
.tools .end { margin-inline-start: auto }

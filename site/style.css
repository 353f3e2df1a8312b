@import "stet/look";

@palette { color: #5b47e0 }

:root {
  --font-size: 14px;
  --radius: 9px;

  /* Each of these means one thing everywhere on the page. */
  --curve: light-dark(#5b47e0, #a99cff);
  --speed: light-dark(#08808c, #4fd3dc);
  --jolt: light-dark(#d42a48, #ff7a8e);
  --original: light-dark(#3f4654, #d5d9e2);
  --stop-marks: light-dark(#f59300, #ffb84d);
  --stops: light-dark(#b96200, #ffb84d);
}

body { background: light-dark(#f1f0f7, #0e0d14); font-variant-numeric: tabular-nums }

.workshop {
  display: grid;
  grid-template: auto 1fr / minmax(0, 1fr);
  gap: 12px;
  max-width: 1900px;
  min-height: min(100dvh, 1200px);
  margin: auto;
  padding: 12px 16px 16px;
}

main { display: grid; grid-template-columns: minmax(0, 1fr) 330px 300px; gap: 12px }
.column { display: flex; flex-direction: column; gap: 12px }

@media (width < 1270px) {
  main { grid-template-columns: minmax(0, 1fr) 340px }
  .export { grid-column: 1 / -1 }
}

/* On a phone the samples come straight after the curve, so that both can be seen at once. */
@media (width < 860px) {
  .workshop { padding-inline: 8px }
  main { grid-template-columns: minmax(0, 1fr) }
  .column { display: contents }
  .editor, .preview { order: -1 }
}

/* This keeps the toolbar's buttons beside the title. */
@media (width < 480px) {
  .toolbar button.icon { width: 34px; min-width: 0 }
}

.card { display: flex; flex-direction: column; gap: 12px; padding: 14px 16px; background: var(--card) }
:where(.card > header) { display: flex; flex-wrap: wrap; align-items: center; justify-content: space-between; gap: 2px 12px }
h1, h2, h3, p, header { margin: 0 }
.card h2 { font-size: 15px }
.hint { color: var(--muted-foreground); font-size: 12.5px }

/* A plot's margins hold the labels of its axes. */
.plot { position: relative; flex: 1; margin: 4px 14px 22px 44px; user-select: none }
.plot path { fill: none; stroke-linejoin: round; stroke-linecap: round; vector-effect: non-scaling-stroke }

.toolbar { display: flex; flex-wrap: wrap; align-items: center; gap: 8px 24px }

h1 { font-size: 18px; letter-spacing: -0.02em; white-space: nowrap }
h1 span { color: var(--curve) }

.presets { display: flex; gap: 2px; padding: 3px; overflow-x: auto }
.presets button { flex: none; padding-inline: 10px }
.presets [aria-pressed=true] { background: var(--card); box-shadow: 0 0 0 1px var(--curve) }
.presets svg { width: 24px; height: 22px; overflow: visible }
.presets path { fill: none; stroke: var(--curve); stroke-width: 1.75; stroke-linecap: round; vector-effect: non-scaling-stroke }

.actions { display: flex; gap: 2px; margin-inline-start: auto }
.import { margin-inline: 2px 4px }

@media (width < 1270px) {
  .toolbar { column-gap: 8px }
  .presets { order: 1; width: 100% }
}

@media (width < 480px) {
  h1 { font-size: 15px; line-height: 1.1 }
  h1 span { display: block }
  .actions button:not(.icon) { padding-inline: 8px }
}

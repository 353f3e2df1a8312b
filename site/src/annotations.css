.band { fill: color-mix(in srgb, var(--curve) 13%, transparent) }
path { stroke: var(--muted-foreground); stroke-dasharray: 2 4 }
span { position: absolute; top: 3px; translate: -50% 0; color: var(--muted-foreground); font-size: 11.5px; white-space: nowrap }

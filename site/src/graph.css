.grid, .drawing { position: absolute; inset: 0; width: 100%; height: 100%; overflow: visible; pointer-events: none }

.level, .moment { position: absolute; background: color-mix(in srgb, var(--border) 70%, transparent) }
.level { inset-inline: 0; height: 1px }
.level.zero { background: color-mix(in srgb, var(--muted-foreground) 60%, transparent) }
.moment { inset-block: 0; width: 1px }

.grid span { position: absolute; color: var(--muted-foreground); font-size: 11px; white-space: nowrap }
.level span { right: calc(100% + 12px); translate: 0 -50% }
.moment span { top: calc(100% + 6px); translate: -50% 0 }

.mark { position: absolute; translate: -50% -50%; pointer-events: none }

.playhead { position: absolute; inset-block: 0; width: 1px; background: var(--foreground); opacity: 0.2; pointer-events: none }
.playhead-dot { width: 9px; height: 9px; border-radius: 50%; background: var(--foreground); box-shadow: 0 0 0 2px var(--card) }

.editor { flex: 1 }
header { flex-wrap: nowrap }
h2 { flex: none }
header .hint { flex: 1; text-align: right }
.plot { min-height: 240px }

.curve { stroke: var(--curve); stroke-width: 3 }
.stop-lines { stroke: var(--stop-marks); stroke-width: 1 }
.stop-dots { stroke: var(--stop-marks); stroke-width: 7 }
.arms { stroke: var(--muted-foreground); opacity: 0.6 }
.arms.selected { stroke: var(--foreground); opacity: 1 }

.jolt-ring {
  width: 32px;
  height: 32px;
  border: 2px solid var(--jolt);
  border-radius: 50%;
  background: color-mix(in srgb, var(--jolt) 15%, transparent);
}

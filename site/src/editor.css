.editor { grid-area: editor }
.plot { min-height: 290px }

.target { stroke: var(--muted-foreground); stroke-dasharray: 2 5 }
.curve { stroke: var(--curve); stroke-width: 3 }
.arms { stroke: var(--muted-foreground); opacity: 0.6 }
.arms.selected { stroke: var(--foreground); opacity: 1 }

.jolt-ring {
  width: 32px;
  height: 32px;
  border: 2px solid var(--jolt);
  border-radius: 50%;
  background: color-mix(in srgb, var(--jolt) 15%, transparent);
}

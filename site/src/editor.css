.editor { grid-area: editor }
.plot { min-height: 290px }

.target { stroke: var(--muted-foreground); stroke-dasharray: 2 5 }
.curve { stroke: var(--curve); stroke-width: 3 }
.arms { stroke: var(--muted-foreground); opacity: 0.6 }
.arms.selected { stroke: var(--foreground); opacity: 1 }

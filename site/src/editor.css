.editor { grid-area: editor }
.plot { min-height: 290px }

.target { stroke: var(--muted-foreground); stroke-dasharray: 2 5 }
.curve { stroke: var(--curve); stroke-width: 3 }

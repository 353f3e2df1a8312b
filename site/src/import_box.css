textarea { max-height: 16dvh; font-family: ui-monospace, monospace }
.hint { margin-top: 4px }

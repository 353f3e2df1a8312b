.export { --code-max-height: max(160px, min(100dvh, 1200px) - 550px - var(--note-room, 0px)) }
.export:has(.roundness) { --note-room: 40px }
.choices { display: grid; align-content: start; gap: 10px }
.output { display: grid; grid-template-columns: minmax(0, 1fr); align-content: start; gap: 10px }

header { display: flex; align-items: center; justify-content: space-between }
header label, .round-figures { font-size: 13px }

/* This always has room for two lines, so one that comes during a drag doesn't resize the graph. */
.roundness { min-height: 2lh; margin-top: -6px }

.summary { display: flex; align-items: baseline; justify-content: space-between }
.summary strong { color: var(--stops); font-size: 21px; letter-spacing: -0.02em }

@media (860px <= width < 1270px) {
  .export { --code-max-height: 340px; display: grid; grid-template-columns: 300px 1fr; gap: 32px }
}

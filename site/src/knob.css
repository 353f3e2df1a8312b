/* The button is larger than the mark that's drawn in it, so it's easy to catch. A handle's is the
   larger, and can still be caught when it's tucked under its point. Every mark (::before) lies over
   every margin (::after), so a neighbor never takes a press that's on a mark. A z-index or a
   translate on the button itself would undo that. */
.knob {
  position: absolute;
  display: grid;
  place-content: center;
  width: var(--size);
  height: var(--size);
  min-height: 0;
  margin: calc(var(--size) / -2);
  padding: 0;
  border-radius: 50%;
  cursor: grab;
  touch-action: none;
}

.knob:hover { background: color-mix(in srgb, var(--curve) 16%, transparent) }
.knob:active { cursor: grabbing }
.knob::before { content: ""; position: relative; z-index: calc(var(--layer) + 2); background: var(--card) }
.knob::after { content: ""; position: absolute; inset: 0; z-index: var(--layer); border-radius: 50% }

.point { --size: 24px; --layer: 2 }
.point::before { width: 15px; height: 15px; border: 3px solid var(--curve); border-radius: 50% }
.point.selected::before { background: var(--curve); box-shadow: 0 0 0 4px color-mix(in srgb, var(--curve) 25%, transparent) }
.point.pinned { cursor: pointer }
.point.pinned::before { width: 12px; height: 12px; border-radius: 3px }

.handle { --size: 30px; --layer: 1 }
.handle::before { width: 9px; height: 9px; border: 1.5px solid var(--muted-foreground); rotate: 45deg }
.handle.selected::before { border-color: var(--foreground); background: var(--foreground) }

@media (pointer: coarse) {
  .point { --size: 32px }
  .handle { --size: 44px }
}

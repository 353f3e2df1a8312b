.original { stroke: var(--original); stroke-width: 1.75; stroke-dasharray: 5 7 }

.original-label {
  position: absolute;
  top: 4px;
  left: 6px;
  padding: 0 2px;
  background: color-mix(in srgb, var(--card) 70%, transparent);
  color: var(--original);
  font-size: 11.5px;
  font-weight: 600;
}

.original-label.above { inset: auto 6px 4px auto }

.comparison { display: flex; align-items: center; gap: 8px; margin-block: -4px }
.swatch { flex: none; width: 22px; border-top: 2px dashed var(--original) }
p { flex: 1 }

/* The figure's width is fixed, so that it can't wrap in a drag and resize the graph. */
strong { display: inline-block; width: 4.5em; color: var(--foreground) }

label { gap: 3px; width: var(--field-width, 92px); color: var(--muted-foreground); font-size: 12px; white-space: nowrap }
input { width: 100%; min-width: 0; padding-inline-end: 0; color: var(--foreground); font-size: 14px }
.unit { font-size: 12px }

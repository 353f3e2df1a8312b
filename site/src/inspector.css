.inspector { display: flex; flex-wrap: wrap; align-items: end; gap: 8px; padding-top: 10px; border-top: 1px solid var(--border) }
h3 { width: 62px; padding-bottom: 8px; color: var(--curve); font-size: 14px; white-space: nowrap }
.linking { padding-bottom: 7px; font-size: 13px }
.buttons { display: flex; gap: 4px; margin-inline-start: auto }

.inspector { --field-width: 82px; display: flex; flex-wrap: wrap; gap: 8px; padding-top: 10px; border-top: 1px solid var(--border) }
h3 { align-self: end; width: 56px; padding-bottom: 8px; color: var(--curve); font-size: 14px; white-space: nowrap }
.speeds { --field-width: 104px; display: contents }
.linking { display: grid; gap: 9px; align-content: start; color: var(--muted-foreground); font-size: 12px }
.buttons { display: flex; margin: -5px -6px -5px 0 }

@media (width < 600px) {
  h3 { width: 92px }
}

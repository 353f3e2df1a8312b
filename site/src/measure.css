dl { display: grid; grid-auto-flow: column; grid-auto-columns: 1fr; gap: 8px; margin: 0; padding-bottom: 12px; border-bottom: 1px solid var(--border) }
dl div { display: block }
dd { margin: 0 }
.figure { font-size: 21px; font-weight: 650; line-height: 1.25; letter-spacing: -0.02em; white-space: nowrap }

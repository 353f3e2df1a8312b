.export { --code-max-height: max(340px, min(100dvh, 1200px) - 385px) }
.choices { display: grid; align-content: start; gap: 10px }
.output { min-width: 0 }

header { display: flex; align-items: center; justify-content: space-between }
header label { font-size: 13px }
.tolerance input { accent-color: var(--stops) }

.summary { display: flex; align-items: baseline; justify-content: space-between }
.summary strong { color: var(--stops); font-size: 21px; letter-spacing: -0.02em }

@media (860px <= width < 1340px) {
  .export { --code-max-height: 340px; display: grid; grid-template-columns: 300px 1fr; gap: 32px }
}

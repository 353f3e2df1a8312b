header { display: grid; grid-template-columns: 1fr auto; gap: 12px }

.jolts { display: grid; align-content: start; gap: 6px; margin: 0; padding: 0; list-style: none }

/* The list scrolls, so that a jolt that comes or goes in a drag doesn't resize the graph beside it. */
@media (width >= 860px) {
  .jolts { flex: 1; min-height: 56px; contain: size; overflow-y: auto }
}

li { display: flex; align-items: center; gap: 10px; min-height: 52px; padding: 6px 10px; border-radius: var(--radius) }
li div { flex: 1 }
li strong { font-size: 13px }
.jolt { background: color-mix(in srgb, var(--jolt) 9%, transparent); color: var(--jolt) }
.calm { background: color-mix(in srgb, var(--speed) 10%, transparent); color: var(--speed); font-weight: 550 }

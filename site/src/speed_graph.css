.plot { min-height: clamp(110px, 17dvh, 200px) }

.speed { stroke: var(--speed); stroke-width: 2.25 }
.plot .area { fill: color-mix(in srgb, var(--speed) 13%, transparent) }
.jump { stroke: var(--jolt); stroke-width: 4 }

.jump-size {
  position: absolute;
  left: 6px;
  padding: 0 4px;
  border-radius: 4px;
  translate: 0 -50%;
  background: color-mix(in srgb, var(--card) 80%, transparent);
  color: var(--jolt);
  font-size: 11.5px;
  font-weight: 600;
  white-space: nowrap;
}

.jump-size.flipped { left: auto; right: 6px }

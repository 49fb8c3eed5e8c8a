.die { flex: none; width: var(--die-size); height: var(--die-size) }
rect { fill: var(--die, var(--paper)) }
circle { fill: var(--ink) }

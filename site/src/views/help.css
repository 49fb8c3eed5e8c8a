.help { width: min(40rem, 100vw - 20px); max-width: none }
header { display: flex; align-items: center; justify-content: space-between }
h2, h3, p { margin: 0 }
h3 { font-size: 0.98rem }
section { margin-top: 14px }
section p { color: var(--dim); font-size: 0.9rem }

.rule { display: grid; grid-template-columns: 38px 1fr; gap: 2px 0 }
.rule > :global(svg) { grid-row: span 2; width: 24px; height: 24px; color: var(--amber) }

.keys { display: grid; gap: 6px; padding-top: 12px; border-top: 1px solid var(--line); font-size: 0.9rem }
.keys :global(dl) { margin: 0 }

@media (hover: none) { .keys { display: none } }

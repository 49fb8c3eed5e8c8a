.help { width: min(40rem, 100vw - 20px); max-width: none }
header { display: flex; align-items: center; justify-content: space-between }
h2, h3, p { margin: 0 }
h3 { font-size: 0.98rem }
section { margin-top: 14px }
section p { color: var(--dim); font-size: 0.9rem }

.rule { display: grid; grid-template-columns: 38px 1fr; gap: 2px 0 }
.rule > :global(svg) { grid-row: span 2; width: 24px; height: 24px; color: var(--amber) }

.glossary { display: grid; grid-template-columns: auto 1fr; gap: 4px 14px; margin: 8px 0 0 38px; font-size: 0.9rem }
.glossary dt, .glossary dd { margin: 0 }
.glossary dt { color: var(--text); font-size: inherit }
.glossary dd { color: var(--dim) }

.keys { display: grid; gap: 6px; padding-top: 12px; border-top: 1px solid var(--line); font-size: 0.9rem }
.keys :global(dl) { margin: 0 }

@media (hover: none) { .keys { display: none } }

@media (max-width: 560px) {
  .glossary { grid-template-columns: 1fr; gap: 0 }
  .glossary dd { margin-bottom: 6px }
}

.forecast { display: flex; flex-direction: column; gap: 8px }
header { display: flex; flex-wrap: wrap; align-items: baseline; justify-content: space-between; gap: 4px 12px }

.totals { display: flex; flex-wrap: wrap; gap: 0 12px; margin: 0; font-size: 0.78rem }
.totals div { display: flex; align-items: baseline; gap: 4px }
dt { color: var(--dim); font-size: inherit; font-weight: 400 }
dd { margin: 0; font-size: 0.9rem; font-weight: 700; font-variant-numeric: tabular-nums }
.hopeful dd { color: var(--good) }
.grim dd { color: var(--bad) }

.charts { display: grid; gap: 12px 20px; grid-template-columns: repeat(auto-fit, minmax(220px, 1fr)) }
.footnote { margin: auto 0 0; color: var(--dim); font-size: 0.78rem }

@media (max-width: 560px) {
  .forecast { gap: 4px; padding: 8px 10px }
  header { row-gap: 0 }
  .charts { gap: 6px; grid-template-columns: minmax(0, 1fr) }
}

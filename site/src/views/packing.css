.packing { display: grid; align-content: start; gap: 14px; padding: 18px 20px }
h2 { margin: 0 0 2px; font-size: 1.3rem }
p { margin: 0; color: var(--dim); font-size: 0.88rem }

ul { display: grid; gap: 10px; grid-template-columns: repeat(auto-fit, minmax(200px, 1fr)); margin: 0; padding: 0; list-style: none }
li { display: flex; flex-direction: column; gap: 4px; margin: 0; padding: 10px 12px; border-top: 3px solid var(--tone); border-radius: 9px; background: var(--well) }
strong { color: var(--tone) }

.stepper { display: flex; align-items: center; justify-content: space-between; margin-top: auto; padding-top: 8px; color: var(--dim); font-size: 0.85rem }
.stepper [aria-disabled="true"] { opacity: 0.35; cursor: not-allowed }
.held { color: var(--text); font-size: 1.2rem; font-variant-numeric: tabular-nums }

footer { display: flex; align-items: center; justify-content: space-between; gap: 14px }
footer button { flex: none; min-height: 42px; padding-inline: 28px; font-weight: 700 }

@media (max-width: 560px) {
  .packing { gap: 10px; padding: 12px 14px }
  ul { gap: 8px }
  li { display: grid; gap: 2px 10px; grid-template-columns: 1fr auto; padding: 8px 10px }
  li strong { grid-column: 1 / -1 }
  li p { font-size: 0.78rem }
  .stepper { gap: 8px; margin: 0; padding: 0 }
}

.report { display: grid; gap: 12px }
ul, ol, dl, dd, li { margin: 0; padding: 0; list-style: none }

.roll { --die-size: 46px; display: grid; grid-template-columns: repeat(4, 1fr); padding: 12px 2px 8px; border-radius: 10px; background: var(--well) }
.roll li { --die: #5d5773; display: grid; justify-items: center; gap: 6px; color: var(--dim) }
.roll .claimed { --die: var(--tone); color: var(--tone) }
.owner { font: 600 0.72rem var(--font-mono); white-space: nowrap }

.steps, .results { display: grid; gap: 9px; font-size: 0.85rem; line-height: 1.35 }
.steps li { display: grid; grid-template-columns: auto 1fr; gap: 0 9px }
.steps .ordinal { grid-row: span 2 }
.skipped .ordinal { background: none; box-shadow: inset 0 0 0 1.5px var(--weak); color: var(--dim) }
.skipped strong { color: var(--dim); font-weight: 400 }
.why { color: var(--dim); font-size: 0.82rem }

.results { padding-top: 12px; border-top: 1px solid var(--line) }
.results div { display: grid; grid-template-columns: 4.2rem 1fr }
dt { grid-row: span 2; color: var(--tone); font: 600 0.72rem/1.6 var(--font-mono); text-transform: uppercase }
.headline { font-weight: 700 }
.traction-grips, .traction-surges { color: var(--good) }
.traction-spins { color: var(--bad) }

@media (701px <= width <= 1140px) {
  .report { grid-template-columns: 1fr 1fr }
  .roll { grid-column: 1 / -1 }
  .results { padding: 0; border: 0 }
}

/* The dice land, then the instructions are read out in turn, and then the results. */
.rolled { animation: tumble 0.5s calc(var(--turn, 0) * 70ms) backwards ease-out }
.steps li { animation: appear 0.3s calc(350ms + var(--turn, 0) * 130ms) backwards }
.owner, .results { animation: appear 0.3s 0.7s backwards }
li:nth-child(2) { --turn: 1 }
li:nth-child(3) { --turn: 2 }
li:nth-child(4) { --turn: 3 }

@keyframes tumble { from { opacity: 0; transform: translateY(-18px) rotate(-200deg) scale(0.5) } }
@keyframes appear { from { opacity: 0 } }

.wheel { container-type: inline-size; display: grid; align-content: start; gap: 5px; min-width: 0 }
h3 { margin: 0; color: var(--tone); font-size: 0.9rem }
h3::first-letter { text-transform: uppercase }

.effects { display: flex; flex-wrap: wrap; gap: 0 12px; margin: 0; padding: 0; list-style: none; color: var(--dim); font-size: 0.76rem }
.effects li { margin: 0 }
.effects b { color: var(--effect); font-size: 1rem; font-variant-numeric: tabular-nums }
.effects .impossible b { color: var(--dim); font-weight: 400 }

@container (width < 285px) { .effects b { display: block; line-height: 1.1 } }

.effect-stays { --effect: #b3adc7 }
.effect-climbs { --effect: var(--good) }
.effect-sinks { --effect: var(--bad) }

svg { width: 100%; max-width: 380px; overflow: visible }
text { fill: var(--dim); font-size: 10.5px }
.power { font-size: 9.5px; text-anchor: middle }
.column:has(+ .band) .power { translate: 3px }
.column:focus { outline: none }
.column:focus-visible { outline: 1.5px solid var(--amber); outline-offset: -1px }
.track { fill: var(--well) }
.bar { fill: var(--effect); transition: y 0.25s, height 0.25s }

.band .label { fill: var(--text) }
.likelihood { text-anchor: end }
.rail { stroke: var(--line) }
.grip { fill: var(--good) }
.clear .grip { fill: #b3adc7 }
.ideal { fill: var(--ink) }

@media (max-width: 560px) {
  .wheel { align-items: baseline; gap: 0 6px; grid-template-columns: auto 1fr }
  h3 { font-size: 0.82rem }
  .effects { justify-content: end; column-gap: 8px; font-size: 0.72rem }
  .effects b { font-size: 0.88rem }
  svg { grid-column: 1 / -1; max-width: 300px }
}

.scene { position: relative; margin: 0; overflow: hidden; border-radius: 14px }
.scene > svg { display: block; width: 100%; height: clamp(230px, 100vh - 530px, 380px) }

figcaption, .battery {
  position: absolute;
  top: 10px;
  display: grid;
  padding: 7px 11px;
  border-radius: 9px;
  background: #14121cb0;
  color: var(--text);
  font-size: 0.95rem;
  line-height: 1.35;
}

figcaption { left: 10px; margin: 0 }
figcaption small { max-width: 10.5rem; color: #d6d0e3; font-size: 0.76rem }
.eyebrow { color: #d6d0e3 }

.battery { right: 10px; grid-template-columns: auto auto; align-items: baseline; gap: 4px 12px }
.battery strong { text-align: right; font-variant-numeric: tabular-nums }
.battery svg { grid-column: 1 / -1; width: 160px; margin-bottom: 3px }
.cell { fill: #ffffff40; transform-origin: 0 7px; transition: fill 0.6s 0.6s, transform 0.6s 0.6s }
.cell.charged { fill: var(--battery) }
.low .cell.charged { fill: var(--bad) }
.cell.faded { transform: scaleY(0.12) }

.chassis, .marker { transition: transform 1.1s 0.55s ease-in-out }
.fate-free .getaway { animation: drive-off 3s 2s ease-in, lap 8s 5s linear infinite }
.fate-free .ruler { opacity: 0; transition: opacity 0.5s 2s }

.ghost-wheel { fill: none; stroke: #fff; stroke-width: 1.5; stroke-dasharray: 4 5 }

.tick { stroke: #fff; stroke-opacity: 0.7; stroke-width: 1.5 }
.marker { fill: var(--tone); text-anchor: middle }
.marker rect { fill: #14121ce0; stroke: var(--tone) }
.soil { font-size: 13px }
.depth { fill: var(--text); font-size: 17px; font-weight: 700 }

.signal circle { fill: #a9e2ff; filter: drop-shadow(0 0 6px #a9e2ff) }
.signal text { fill: #fff; font-size: 12px; text-anchor: middle }
.signal path { fill: none; stroke: #fff; stroke-width: 2.5; stroke-linecap: round; stroke-dasharray: 0 12; opacity: 0.25 }
.signal.busy path { opacity: 0.9; animation: pulse 0.4s linear 10 }

@keyframes drive-off { to { transform: translateX(850px) } }
@keyframes lap { from { transform: translateX(-850px) } to { transform: translateX(850px) } }
@keyframes pulse { to { stroke-dashoffset: -12 } }

@media (max-width: 1140px) { .scene > svg { height: 260px } }

@media (max-width: 640px) {
  .scene > svg { height: auto; aspect-ratio: 560 / 310; margin-top: 52px }
  .scene { background: var(--panel) }
  figcaption, .battery { top: 0; background: none }
  figcaption { left: 0 }
  figcaption small { display: none }
  .battery { right: 0 }
  .battery svg { width: 140px }
}

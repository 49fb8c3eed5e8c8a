.downlink { display: flex; flex-direction: column; gap: 12px; min-width: 0 }
.reports { display: flex; flex: 1; flex-direction: column; gap: 8px }

.no-reports { display: grid; flex: 1; place-content: center; justify-items: center; gap: 6px; padding: 12px 8px; text-align: center }
.no-reports :global(svg) { width: 44px; height: 44px; color: var(--amber); stroke-width: 1.3 }
.no-reports p { max-width: 17rem; margin: 0; color: var(--dim); font-size: 0.88rem }

.briefing { display: grid; gap: 14px; margin: 14px 0 0; padding: 0; list-style: none; text-align: left }
.briefing li { display: block; padding-left: 12px; border-left: 2px solid var(--amber); color: var(--dim); font-size: 0.88rem }
.briefing b { display: block; color: var(--text) }

.sols { display: flex; flex-wrap: wrap; gap: 2px; border: 0; box-shadow: none }
.sols :global([role="tab"]) { flex: 1 1 22px; min-width: 22px; max-width: 30px; min-height: 28px; margin: 0; padding: 0; border: 0; border-radius: 7px; box-shadow: none; font: 600 0.82rem var(--font-mono) }
.sols :global([aria-selected="true"]) { background: var(--amber); color: var(--ink) }
.sol { padding: 0 }

.in-flight { border-style: dashed; background: none }
ol { display: grid; gap: 5px; margin: 8px 0 0; padding: 0; animation: launch 0.5s ease-out }
li { display: flex; align-items: center; gap: 9px; margin: 0; font-size: 0.85rem }

/* Under the picture, the report and the orders in flight share a row if there's room. */
@media (701px <= width <= 1140px) {
  .downlink { display: grid; grid-template-columns: repeat(auto-fit, minmax(0, 1fr)); align-items: start }
  .downlink:has(.in-flight) { grid-template-columns: 2fr 1fr }
  .briefing { grid-auto-flow: column; grid-auto-columns: 1fr }
}

@media (max-width: 1140px) {
  .no-reports { padding-top: 0 }
  .no-reports :global(svg) { display: none }
  .briefing { gap: 8px; margin-top: 4px }
}

@keyframes launch { from { opacity: 0; transform: translateX(-30px) } }

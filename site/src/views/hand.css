section { container-type: inline-size }
header { display: flex; flex-wrap: wrap; align-items: baseline; gap: 0 12px; margin-bottom: 12px }
h2 { margin: 0; font-size: 1.1rem }
header p { margin: 0; color: var(--dim); font-size: 0.88rem }

.cards { display: grid; gap: 8px; grid-template-columns: repeat(7, minmax(0, 1fr)) }

.playing-card {
  display: flex;
  flex-direction: column;
  align-items: stretch;
  justify-content: start;
  gap: 0;
  padding: 0 0 9px;
  overflow: hidden;
  border-radius: 9px 20px 9px 9px;
  background: var(--paper);
  color: var(--ink);
  line-height: 1.25;
  text-align: center;
  white-space: normal;
  cursor: pointer;
  transition: translate 0.15s, opacity 0.15s, box-shadow 0.15s;
  animation: deal 0.35s backwards;
}

/* A card that rose under the pointer would flicker, if that was on its bottom edge. */
.playing-card:hover { filter: brightness(1.07) }
.playing-card:focus-visible { outline: 3px solid #fff; outline-offset: 3px }
.playing-card[aria-pressed="true"] { translate: 0 -6px; box-shadow: 0 0 0 2px var(--tone), 0 6px 20px -4px var(--tone) }
.playing-card[aria-disabled="true"] { translate: none; opacity: 0.5; cursor: not-allowed }

.band { display: flex; align-items: center; justify-content: space-between; height: 30px; padding: 0 9px; background: var(--tone) }
.bonus { display: flex; align-items: center; margin: 0 auto 0 5px; font-size: 0.75rem; font-weight: 700 }
.bonus :global(svg) { width: 12px; height: 12px }
.band .ordinal { background: var(--ink); color: var(--paper) }

.example { --die-size: 21px; display: flex; align-items: center; justify-content: center; gap: 3px; height: 25px; margin: 9px 4px 6px }
.chosen { --die: var(--tone); translate: 0 -2px; border-radius: 5px; box-shadow: 0 0 0 1.5px var(--ink) }
.passed { --die: #cfc3ad; opacity: 0.45 }

strong { padding: 0 3px; font-size: 0.84rem }
.target { padding: 0 3px; font-size: 0.78rem }

/* Tools are of steel, where the cards that are dealt are of paper. */
.tool { border-radius: 9px; background: #dbe3ee }
.tool .bonus { font-size: 0.9rem }

.with-tools { grid-template-columns: repeat(10, minmax(0, 1fr)); column-gap: 6px }
.with-tools .example { --die-size: 17px; gap: 2px }
.with-tools .band { padding: 0 6px }

@keyframes deal { from { opacity: 0; transform: translateY(16px) rotate(3deg) } }

@container (width < 840px) { .cards.with-tools { grid-template-columns: repeat(5, minmax(0, 1fr)) } }

@media (max-width: 700px) {
  .cards { gap: 10px 6px; grid-template-columns: repeat(4, minmax(0, 1fr)) }
  .example { --die-size: 16px; gap: 2px; margin-block: 5px 2px }
  .band { height: 26px; padding: 0 6px }
  strong { font-size: 0.78rem }
  .target { font-size: 0.72rem }
}

@media (max-width: 560px) {
  .cards { gap: 7px 5px }
  .playing-card { padding-bottom: 4px; line-height: 1.15 }
  .playing-card[aria-pressed="true"] { translate: 0 -3px }
  .band { height: 22px }
  .band .ordinal { width: 1.15rem; height: 1.15rem }
  .example { height: 20px; margin-block: 3px 1px }
  .with-tools .example { --die-size: 14px; gap: 1px; margin-inline: 0 }
  .with-tools .band { padding: 0 4px }
  .with-tools .bonus { margin-left: 2px }
  .with-tools strong { padding: 0 1px; font-size: 0.72rem }
  .with-tools .target { padding: 0 1px; font-size: 0.68rem }
}

.board { display: grid; gap: 12px; grid-template: auto 1fr / minmax(0, 1fr) 330px; outline: none; scroll-margin-top: 8px }
.board > :global(aside) { grid-area: 1 / 2 / 3 }
.practice, .reminder, .risk { margin: 0 0 12px; padding-block: 6px }
.reminder { color: var(--dim) }
.practice, .risk { border-color: var(--amber); color: var(--amber) }
.desk { display: grid; gap: 12px; grid-template-columns: minmax(0, 1fr) }
.console { display: grid; gap: 12px; grid-template-columns: 310px minmax(0, 1fr) }

@media (max-width: 1140px) {
  .board { grid-template: none / minmax(0, 1fr) }
  .board > :global(aside) { grid-area: auto }
  .board:has(:global(.packing)) > :global(aside) { order: 1 }
}

/* In one column, the forecast goes next to the hand, so that a pick's effect can be seen. */
@media (max-width: 800px) {
  .console { grid-template-columns: minmax(0, 1fr) }
  .console > :global(.draft) { order: 1 }
}

/* On a phone the cards, the orders and each wheel's chances share one screen. The forecast goes
   last, since its height varies, and its footnote can then run off the bottom. */
@media (max-width: 560px) {
  .desk, .console { gap: 8px }
  .console > :global(.draft) { order: 0 }
}

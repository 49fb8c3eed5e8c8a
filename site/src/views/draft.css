.draft { display: flex; flex-direction: column; gap: 8px }
header { display: flex; align-items: center; justify-content: space-between; height: 20px }
header button { font-size: 0.8rem }

.slots { display: flex; flex-direction: column; gap: 6px; outline: none }
.drafted { display: grid; gap: 6px; min-height: 0; margin: 0; padding: 0 }

.drafted :global(li), .vacant {
  display: flex;
  align-items: center;
  gap: 2px;
  height: 50px;
  margin: 0;
  padding: 0 2px;
  border: 1px solid var(--line);
  border-radius: 9px;
}

.drafted :global(li) { background: var(--well) }
.vacant { --tone: var(--weak); gap: 8px; padding-left: 32px; border-style: dashed; color: var(--dim); font-size: 0.85rem }

.instruction { display: flex; flex: 1; align-items: center; gap: 6px; min-width: 0 }
.title { display: grid; flex: 1; font-size: 0.84rem; line-height: 1.25; white-space: nowrap }
.title span { color: var(--tone); font-size: 0.78rem }
.acts { display: grid; color: var(--dim); font-size: 0.68rem; line-height: 1.2; text-align: right }
.acts b { color: var(--text); font-size: 0.8rem }

.send { min-height: 42px; margin-top: auto; font-weight: 700 }

@media (max-width: 560px) {
  .draft { gap: 5px; padding: 8px 10px }
  .slots, .drafted { gap: 4px }
  .drafted :global(li), .vacant { height: 36px }
  .title { line-height: 1.15 }
}

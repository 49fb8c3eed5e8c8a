.ending { display: grid; align-content: start; gap: 18px; padding: 20px 22px; animation: arrive 0.5s }
h2 { margin: 0 0 6px; font-size: 1.7rem; line-height: 1.15 }
p { margin: 0; color: var(--dim) }
.fate-free h2 { color: var(--good) }
.fate-silent h2 { color: var(--bad) }

header { display: flex; flex-wrap: wrap; align-items: start; justify-content: space-between; gap: 14px }
.actions { display: flex; flex-wrap: wrap; gap: 8px }

.waiting { place-content: center; justify-items: center; gap: 10px; min-height: 280px; text-align: center }
.waiting p { max-width: 26rem; margin-bottom: 8px }

@keyframes arrive { from { opacity: 0 } }

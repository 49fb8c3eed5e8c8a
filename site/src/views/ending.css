.ending { display: grid; align-content: start; gap: 18px; padding: 20px 22px; animation: arrive 0.5s }
h2 { margin: 0 0 6px; font-size: 1.7rem; line-height: 1.15 }
p { margin: 0; color: var(--dim) }
.fate-free h2 { color: var(--good) }
.fate-silent h2 { color: var(--bad) }

header { display: flex; flex-wrap: wrap; align-items: start; justify-content: space-between; gap: 14px }
.actions { display: flex; flex-wrap: wrap; gap: 8px }

.progress { color: var(--text) }
.logbook h3 { margin: 0 0 8px; font-size: 1.05rem; font-weight: 400 }
.score { color: var(--amber) }
.logbook ol { display: grid; gap: 6px; grid-template-columns: repeat(auto-fill, minmax(175px, 1fr)); margin: 0; padding: 0; list-style: none }
.logbook li { display: grid; align-content: start; margin: 0; padding: 6px 10px; border-left: 3px solid var(--good); border-radius: 6px; background: var(--well); font-size: 0.88rem }
.logbook .lost { border-color: var(--bad) }
.logbook span { color: var(--dim); font-size: 0.8rem }

.listening { place-content: center; justify-items: center; gap: 10px; min-height: 280px; text-align: center }
.listening p { max-width: 26rem; margin-bottom: 8px }

@keyframes arrive { from { opacity: 0 } }

.history { display: grid; gap: 12px 28px; grid-template-columns: repeat(auto-fit, minmax(250px, 1fr)) }
figure { margin: 0 }
figcaption { margin: 0 0 4px; color: var(--dim); font-size: 0.85rem }
b { color: var(--tone) }

svg { display: block; width: 100%; max-width: 440px }
text { fill: var(--dim); font-size: 10px; text-anchor: middle }
.scale { text-anchor: end }
.rule { stroke: var(--line) }

.line { fill: var(--tone) }
polyline { fill: none; stroke: var(--tone); stroke-width: 2; stroke-linejoin: round }

/* The left wheel's line is the wider, so that it still shows where the right's lies on top of it. */
.tone-left polyline { stroke-width: 4.5 }
.tone-left circle { r: 4.5px }
.tone-capacity { --tone: var(--weak); stroke-dasharray: 3 4 }
.tone-capacity circle { display: none }

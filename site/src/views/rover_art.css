.strut { fill: none; stroke: #cfc8d6; stroke-width: 7; stroke-linecap: round; stroke-linejoin: round }
.foil { fill: #e9b44c }
.foil-shade { fill: #b9832f }
.hatch, .shell { fill: #f6f0e6 }
.vent { stroke: #6e4c1c; stroke-width: 2.5; stroke-linecap: round }
.solar { fill: #27356e; stroke: #cfc8d6; stroke-width: 1.5; stroke-linejoin: round }
.solar-lines { stroke: #7f9be0 }
.lens { fill: #1b1828 }

.eye { fill: #9fe8ff; transform-box: fill-box; transform-origin: center; animation: blink 5s infinite }
.lamp { fill: #2fbf71 }
.head { transform-origin: -22px -106px; transition: transform 1.5s 1s }
.asleep .head { transform: rotate(-22deg) }
.asleep .eye, .asleep .lamp { fill: #3a3548; transition: fill 1s 1s }

.tire { transition: transform 1.3s 0.45s ease-in-out }
:global(.fate-free) .tire { animation: roll 1.2s 2s linear infinite }
.cleats { fill: none; stroke: #1d1a27; stroke-width: 6; stroke-dasharray: 1.1 0.9 }
.rubber { fill: #1d1a2766; stroke: #1d1a27; stroke-width: 8 }
.spoke { fill: none; stroke: #e4deea; stroke-width: 2.5 }
.rim { fill: none; stroke: var(--tone); stroke-width: 3.5 }
.hub { fill: var(--tone) }

.grain { fill: #f3cf9b; opacity: 0; animation: spray 0.8s ease-out }

@keyframes blink { 0%, 94%, 100% { transform: none } 97% { transform: scaleY(0.1) } }
@keyframes roll { to { rotate: 360deg } }
@keyframes spray { from { opacity: 1 } 70% { opacity: 0.8 } to { transform: translateY(-95px) } }
